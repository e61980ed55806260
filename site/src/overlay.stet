// Which dialog is open. The lamp waits for as long as one is.
import ./shade

pub type Overlay = rings | help

pub var shown: Overlay? = none

pub fn show(overlay: Overlay) {
  // The page under a dialog may never hear that a key was let go.
  shade.release_all()
  @shown = overlay
}

pub fn close() { @shown = none }
