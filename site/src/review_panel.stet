// What takes the place of the controls while a review is open.
import icons { Icon }
import ./buttons { Control, PaceRow, Toolbar }
import ./commands
import ./narration
import ./question
import ./review { Review }
import ./reviewing
import ./sentence { Sentence }
import ./slip_list { SlipList }

pub view ReviewPanel(review: Review) {
  <Toolbar id="stepping" class="stepping" role="group" aria-label="Review">
    if not review.is_on_best_way() {
      <Control command={:previous_slip} icon={icons.chevrons_left} label="Previous slip"/>
    }
    <Control command={:earlier} icon={icons.step_back} label="Step back"/>
    <Control command={:later} icon={icons.step_forward} label="Step forward" autofocus/>
    if review.is_on_best_way() {
      <Control
        command={:run_best_way}
        icon={if reviewing.is_paused { icons.play } else { icons.pause }}
        label={if reviewing.is_paused { "Run" } else { "Pause" }}
      />
    } else {
      <Control command={:next_slip} icon={icons.chevrons_right} label="Next slip"/>
    }
    <Control command={:close_review} icon={icons.x} label="Close"/>
  </Toolbar>

  // A running lamp changes this too often for it to be read aloud.
  <p id="moment" aria-live={if reviewing.is_paused { "polite" } else { "off" }}>
    <Sentence pieces={narration.recap(review)}/>
  </p>
  <dl class="totals">
    <div><dt>"Par"</dt><dd>{review.game.puzzle.par()}</dd></div>
    <div><dt>"Slips"</dt><dd>{review.slips.size.with_commas()}</dd></div>
    <div><dt>"Lost"</dt><dd>{review.lost().with_commas()}</dd></div>
    <div><dt>"Best finish"</dt><dd>{review.game.best_finish().with_commas()}</dd></div>
  </dl>
  <div class="choices">
    <Control
      command={:best_way}
      icon={icons.route}
      label={if review.is_on_best_way() { "Leave the best way" } else { "Show the best way" }}
    />
    if review.can_play_from_here() {
      <PlayFromHere review={review}/>
      // Before a win, the review itself has cost the third star already.
      if review.game.is_won() { <small>"Playing from here counts as a hint."</small> }
    }
  </div>
  if review.is_on_best_way() { <PaceRow/> }
  if review.slips.is_empty() {
    <p class="faultless">"There are no slips."</p>
  } else {
    <SlipList review={review}/>
  }
}

// Unlike its key, this asks first, since it can come up under a second tap on Review.
view PlayFromHere(review: Review) {
  action ask_first(press: PointerEvent) {
    skip if running

    at_stake = review.visits_at_stake()
    if at_stake == 0 or await question.ask_to_drop(at_stake, press) {
      commands.run(:play_from_here)
    }
  }

  <button on.click={ask_first(event)}><Icon name={icons.undo_2}/>"Play from here"</button>
}
