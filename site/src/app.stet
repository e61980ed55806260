import site
import widgets/toasts
import widgets/tooltips
import ./carousel { Carousel }
import ./commentary { Commentary }
import ./controls { Controls }
import ./help { Help }
import ./keeper
import ./keys
import ./ledger { Ledger }
import ./opening
import ./overlay
import ./picker { Picker }
import ./play
import ./question { Question }
import ./records
import ./review_panel { ReviewPanel }
import ./reviewing
import ./scoreboard { Scoreboard }
import ./shade_button { ShadeButton }
import ./shelf
import ./top_bar { TopBar }
import ./victory { Victory }

const config = site.Config { base: "./" }

// Only the player's own moves can win. A score is recorded only at a visit to the game in play, and
// only Light, Skip and the running lamp make one.
claim never uses records.add except [play.visit]
claim never uses play.visit except [play.step, play.run_lamp]

// Only a save, or dropping a damaged game as its ring opens, changes the open ring's kept game, and
// each first looks for one that this tab hasn't shown.
claim never uses shelf.put except [keeper.save]
claim never uses shelf.remove except [keeper.save, opening.resume_kept_game, shelf.push_out_oldest]

// A game is swapped for another only as a ring opens or a move gives way, and only then does one
// count as shown without being saved.
claim never uses play.start_afresh except [opening.open]
claim never uses play.resume except [opening.open, play.save_or_give_way]
claim never uses keeper.start_from except [play.replace_game]

// Other rings' games go only when a ring is opened.
claim never uses shelf.push_out_oldest except [opening.open, opening.reopen_from_cache]

view Page() {
  <main class="dark" on.keydown={keys.press(event)} on.keyup={keys.release(event)}>
    <TopBar/>
    <div id="stage" class="stage"><Carousel key={play.ticket.code()}/></div>
    <div class="side">
      <div class="marquee">
        <hgroup><p>{play.ticket.series()}</p><h2>{play.ticket.title()}</h2></hgroup>
        <Scoreboard/>
      </div>
      if reviewing.review is some(review) {
        <ReviewPanel review={review}/>
      } else if play.final_score is some(score) {
        <Victory score={score}/>
      } else {
        <ShadeButton/>
        <Controls/>
        <Commentary tip={play.ticket.tip()}/>
      }
      <Ledger/>
    </div>
    if overlay.shown is some(:rings) { <Picker/> }
    if overlay.shown is some(:help) { <Help/> }
    <Question/>
    <toasts.ToastList/>
    <tooltips.Tooltips delay={600ms}/>
  </main>
}
