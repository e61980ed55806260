import site
import widgets/tooltips
import ./carousel { Carousel }
import ./commentary { Commentary }
import ./controls { Controls }
import ./keys
import ./play
import ./scoreboard { Scoreboard }
import ./shade_button { ShadeButton }
import ./tour
import ./victory { Victory }

const config = site.Config { base: "./" }

view Page() {
  <main class="dark" on.keydown={keys.press(event)} on.keyup={keys.release(event)}>
    <header><h1>"The Liars’ Carousel"</h1></header>
    <div class="stage"><Carousel/></div>
    <div class="side">
      <div class="marquee"><Scoreboard/></div>
      if play.final_score is some(score) {
        <Victory score={score}/>
      } else {
        <ShadeButton/>
        <Controls/>
        <Commentary tip={tour.stop(1).tip}/>
      }
    </div>
    <tooltips.Tooltips delay={600ms}/>
  </main>
}
