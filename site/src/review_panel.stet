// What takes the place of the controls while a review is open.
import icons
import ./controls { Control, Toolbar }
import ./narration
import ./review { Review }
import ./sentence { Sentence }
import ./slip_list { SlipList }

pub view ReviewPanel(review: Review) {
  <Toolbar id="stepping" class="stepping" role="group" aria-label="Review">
    <Control command={:previous_slip} icon={icons.chevrons_left} label="Previous slip"/>
    <Control command={:earlier} icon={icons.step_back} label="Step back"/>
    <Control command={:later} icon={icons.step_forward} label="Step forward" autofocus/>
    <Control command={:next_slip} icon={icons.chevrons_right} label="Next slip"/>
    <Control command={:close_review} icon={icons.x} label="Close"/>
  </Toolbar>
  <p id="moment" aria-live="polite">
    <Sentence pieces={narration.recap(review)}/>
  </p>
  <dl class="totals">
    <div><dt>"Par"</dt><dd>{review.game.puzzle.par()}</dd></div>
    <div><dt>"Slips"</dt><dd>{review.slips.size.with_commas()}</dd></div>
    <div><dt>"Lost"</dt><dd>{review.lost().with_commas()}</dd></div>
    <div><dt>"Best finish"</dt><dd>{review.game.best_finish().with_commas()}</dd></div>
  </dl>
  if review.slips.is_empty() {
    <p class="faultless">"There are no slips."</p>
  } else {
    <SlipList review={review}/>
  }
}
