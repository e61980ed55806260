// Which dialog is open. The lamp waits for as long as one is.
import ./shade

pub type Overlay = rings | help | question

pub var shown: Overlay? = none

// Whether Space presses the open dialog's buttons. The question is part of a review, in which Space
// does nothing.
pub live takes_space = @shown is some(:rings | :help)

pub fn show(overlay: Overlay) {
  // The page under a dialog may never hear that a key was let go.
  shade.release_all()
  @shown = overlay
}

pub fn close() { @shown = none }
