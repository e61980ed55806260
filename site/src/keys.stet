// The keyboard.
import widgets/shortcuts
import ./commands { Command }
import ./overlay
import ./reviewing
import ./shade

pub const game_shortcuts = shortcuts_for(false)
pub const review_shortcuts = shortcuts_for(true)

fn shortcuts_for(is_in_review: Bool) -> List<shortcuts.Command<Command>> {
  Command.all
    .filter(command => command.is_in_review == is_in_review)
    .map(command => shortcuts.Command { id: command, label: command.label, keys: command.key })
}

var listener = shortcuts.Listener()

// Space belongs to the shade wherever the focus is. Otherwise it would press whichever button was
// clicked last.
pub fn press(event: KeyEvent) {
  if event.key == " " {
    event.prevent_default()
    if not reviewing.is_open { shade.hold_key(:space) }
  } else if reviewing.is_open {
    // An arrow can be held down, to get through a long game.
    command = @listener.press(event, review_shortcuts) else return
    if not event.repeat or event.key.starts_with("Arrow") { commands.run(command) }
  } else if not event.repeat and @listener.press(event, game_shortcuts) is some(command) {
    commands.run(command)
  }
}

pub fn release(event: KeyEvent) {
  if event.key == " " and overlay.shown is none {
    event.prevent_default()
    shade.release_key(:space)
  }
}
