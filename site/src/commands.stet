// Everything that has both a button and a key. Both come to `run`, and differ only before that. The
// Play from here button may ask first, in review_panel.stet, and the buttons in victory.stet wait a
// moment before they take presses.
import ./opening
import ./play
import ./reviewing
import ./shade

pub type Mode = playing | reviewing

live mode: Mode = if reviewing.is_open { :reviewing } else { :playing }

pub table Command | label: Str                          | key: Str      | mode: Mode {
  toggle_pause    | "Pause or run the lamp"             | "p"           | :playing
  light           | "Light the next card"               | "l"           | :playing
  skip            | "Skip the next card"                | "s"           | :playing
  step_back       | "Go back one card"                  | "b"           | :playing
  undo_skip       | "Undo the last skip"                | "u"           | :playing
  hint            | "Trade the third star for a hint"   | "h"           | :playing
  restart         | "Restart this ring"                 | "r"           | :playing
  review          | "Review (a hint, until you’ve won)" | "v"           | :playing
  earlier         | "Step back one visit"               | "left"        | :reviewing
  later           | "Step forward one visit"            | "right"       | :reviewing
  previous_slip   | "Go to the previous slip"           | "shift+left"  | :reviewing
  next_slip       | "Go to the next slip"               | "shift+right" | :reviewing
  best_way        | "Show or leave the best way"        | "w"           | :reviewing
  run_best_way    | "Pause or run the best way"         | "p"           | :reviewing
  play_from_here  | "Play from here, which is a hint"   | "f"           | :reviewing
  close_review    | "Close the review"                  | "escape"      | :reviewing
}

pub fn is_available(command: Command) -> Bool {
  if command.mode != @mode { return false }
  match command {
    :toggle_pause | :skip | :hint => not play.is_won
    :light => not play.is_won and not shade.is_down
    :step_back => not play.current.turns.is_empty()
    :undo_skip => play.skips > 0
    :restart | :review | :close_review => true
    :earlier => reviewing.review?.can_step_back() == true
    :later => reviewing.review?.can_step_forward() == true
    :previous_slip => not reviewing.is_on_best_way and reviewing.review?.previous_slip() is not none
    :next_slip => not reviewing.is_on_best_way and reviewing.review?.next_slip() is not none
    :best_way => reviewing.review?.is_at_win() == false
    :play_from_here => reviewing.review?.can_play_from_here() == true
    :run_best_way => reviewing.next_best_beam is not none
  }
}

pub fn run(command: Command) {
  // No move opens a ring, which could push out another's game.
  claim never uses opening.open

  if not is_available(command) { return }
  match command {
    :toggle_pause => play.toggle_pause()
    :light => play.step(:lit)
    :skip => play.step(:shaded)
    :step_back => play.step_back()
    :undo_skip => play.undo_skip()
    :hint => play.ask_for_hint()
    :restart => play.restart()
    :review => reviewing.open()
    :earlier => reviewing.step_back()
    :later => reviewing.step_forward()
    :previous_slip => reviewing.go_to(reviewing.review?.previous_slip()?.moment else return)
    :next_slip => reviewing.go_to(reviewing.review?.next_slip()?.moment else return)
    :best_way => reviewing.toggle_best_way()
    :run_best_way => reviewing.toggle_pause()
    :play_from_here => play.play_from(reviewing.review?.moment else return)
    :close_review => reviewing.close()
  }
}
