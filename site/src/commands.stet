// Everything that has both a button and a key. They share this, so they can't disagree.
import ./opening
import ./play
import ./reviewing
import ./shade

pub table Command | label: Str                          | key: Str      | is_in_review: Bool {
  toggle_pause    | "Pause or run the lamp"             | "p"           | false
  light           | "Light the next card"               | "l"           | false
  skip            | "Skip the next card"                | "s"           | false
  step_back       | "Go back one card"                  | "b"           | false
  undo_skip       | "Undo the last skip"                | "u"           | false
  hint            | "Trade the third star for a hint"   | "h"           | false
  restart         | "Restart this ring"                 | "r"           | false
  review          | "Review (a hint, until you’ve won)" | "v"           | false
  earlier         | "Step back one visit"               | "left"        | true
  later           | "Step forward one visit"            | "right"       | true
  previous_slip   | "Go to the previous slip"           | "shift+left"  | true
  next_slip       | "Go to the next slip"               | "shift+right" | true
  best_way        | "Show or leave the best way"        | "w"           | true
  run_best_way    | "Pause or run the best way"         | "p"           | true
  play_from_here  | "Play from here, which is a hint"   | "f"           | true
  close_review    | "Close the review"                  | "escape"      | true
}

pub fn is_available(command: Command) -> Bool {
  if command.is_in_review != reviewing.is_open { return false }
  match command {
    :toggle_pause | :skip | :hint => not play.is_won
    :light => not play.is_won and not shade.is_down
    :step_back => not play.current.turns.is_empty()
    :undo_skip => play.skips > 0
    :restart | :review | :close_review => true
    :earlier => reviewing.review?.can_step_back() == true
    :later => reviewing.review?.can_step_forward() == true
    :previous_slip => not reviewing.is_on_best_way and reviewing.review?.previous_slip() is not none
    :next_slip => not reviewing.is_on_best_way and reviewing.review?.next_slip() is not none
    :best_way => reviewing.review?.is_at_win() == false
    :play_from_here => reviewing.review?.can_play_from_here() == true
    :run_best_way => reviewing.next_best_beam is not none
  }
}

pub fn run(command: Command) {
  // No move opens a ring, which could push out another's game.
  claim never uses opening.open

  if not is_available(command) { return }
  match command {
    :toggle_pause => play.toggle_pause()
    :light => play.step(:lit)
    :skip => play.step(:shaded)
    :step_back => play.step_back()
    :undo_skip => play.undo_skip()
    :hint => play.ask_for_hint()
    :restart => play.restart()
    :review => reviewing.open()
    :earlier => reviewing.step_back()
    :later => reviewing.step_forward()
    :previous_slip => reviewing.go_to(reviewing.review?.previous_slip()?.moment else return)
    :next_slip => reviewing.go_to(reviewing.review?.next_slip()?.moment else return)
    :best_way => reviewing.toggle_best_way()
    :run_best_way => reviewing.toggle_pause()
    :play_from_here => play.play_from(reviewing.review?.moment else return)
    :close_review => reviewing.close()
  }
}
