// The keyboard.
import ./shade

// Space belongs to the shade wherever the focus is. Otherwise it would press whichever button was
// clicked last.
pub fn press(event: KeyEvent) {
  if event.key == " " {
    event.prevent_default()
    shade.hold(:space_key)
  }
}

pub fn release(event: KeyEvent) {
  if event.key == " " {
    event.prevent_default()
    shade.release(:space_key)
  }
}
