import site
import ./carousel { Carousel }

const config = site.Config { base: "./" }

view Page() {
  <main class="dark">
    <header><h1>"The Liars’ Carousel"</h1></header>
    <div class="stage"><Carousel/></div>
  </main>
}
