// The keyboard.
import widgets/shortcuts
import ./commands { Command, Mode }
import ./overlay
import ./reviewing
import ./shade

pub const game_shortcuts = shortcuts_for(:playing)
pub const review_shortcuts = shortcuts_for(:reviewing)

fn shortcuts_for(mode: Mode) -> List<shortcuts.Command<Command>> {
  Command.all
    .filter(command => command.mode == mode)
    .map(command => shortcuts.Command { id: command, label: command.label, keys: command.key })
}

var listener = shortcuts.Listener()

// Space belongs to the shade wherever the focus is. Otherwise it would press whichever button was
// clicked last.
pub fn press(event: KeyEvent) {
  if event.key == " " {
    event.prevent_default()
    if not reviewing.is_open { shade.hold_key(:space) }
    return
  }

  offered = if reviewing.is_open { review_shortcuts } else { game_shortcuts }
  command = @listener.press(event, offered) else return

  // Only an arrow can be held down, to get through a long review.
  if not event.repeat or event.key.starts_with("Arrow") { commands.run(command) }
}

pub fn release(event: KeyEvent) {
  if event.key == " " and not overlay.takes_space {
    event.prevent_default()
    shade.release_key(:space)
  }
}
