import site
import ./carousel { Carousel }
import ./keys
import ./shade_button { ShadeButton }

const config = site.Config { base: "./" }

view Page() {
  <main class="dark" on.keydown={keys.press(event)} on.keyup={keys.release(event)}>
    <header><h1>"The Liars’ Carousel"</h1></header>
    <div class="stage"><Carousel/></div>
    <div class="side"><ShadeButton/></div>
  </main>
}
