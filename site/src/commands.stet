// Everything that has both a button and a key. They share this, so they can't disagree.
import ./play
import ./shade

pub table Command | label: Str                        | key: Str {
  toggle_pause    | "Pause or run the lamp"           | "p"
  light           | "Light the next card"             | "l"
  skip            | "Skip the next card"              | "s"
  step_back       | "Go back one card"                | "b"
  undo_skip       | "Undo the last skip"              | "u"
  hint            | "Trade the third star for a hint" | "h"
  restart         | "Restart this ring"               | "r"
}

pub fn is_available(command: Command) -> Bool {
  match command {
    :toggle_pause | :skip | :hint => not play.is_won
    :light => not play.is_won and not shade.is_down
    :step_back => not play.is_won and not play.current.turns.is_empty()
    :undo_skip => not play.is_won and play.skips > 0
    :restart => true
  }
}

pub fn run(command: Command) {
  if not is_available(command) { return }
  match command {
    :toggle_pause => play.toggle_pause()
    :light => play.step(:lit)
    :skip => play.step(:shaded)
    :step_back => play.step_back()
    :undo_skip => play.undo_skip()
    :hint => play.ask_for_hint()
    :restart => play.restart()
  }
}
