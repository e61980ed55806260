// The keyboard.
import widgets/shortcuts
import ./commands { Command }
import ./overlay
import ./shade

pub const shortcut_list = Command.all.map(command => shortcuts.Command {
  id: command,
  label: command.label,
  keys: command.key,
})

var listener = shortcuts.Listener()

// Space belongs to the shade wherever the focus is. Otherwise it would press whichever button was
// clicked last.
pub fn press(event: KeyEvent) {
  if event.key == " " {
    event.prevent_default()
    shade.hold_key(:space)
  } else if not event.repeat and @listener.press(event, shortcut_list) is some(command) {
    commands.run(command)
  }
}

pub fn release(event: KeyEvent) {
  if event.key == " " and overlay.shown is none {
    event.prevent_default()
    shade.release_key(:space)
  }
}
