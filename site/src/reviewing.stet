// The review that's open, if there is one, and the lamp's travel in it.
import ./play { head_start }
import ./review { Review }
import ./shade

pub var review: Review? = none

// While a review is open, the game stays just as it was, with its lamp stopped and its shade up.
tested claim if @review is some(shown) {
  shown.game == play.current and (play.is_paused or play.is_won) and not shade.is_down
}

pub var progress = head_start

pub live is_open = @review is not none

pub fn open() {
  shade.release_all()
  @review = play.stop_for_review()
  @progress = head_start
  bring_ring_into_view()
}

pub fn close() { @review = none }

pub fn step_back() {
  if edit @review is some(shown) { shown.step_back() }
  @progress = head_start
}

pub fn step_forward() {
  if edit @review is some(shown) { shown.step_forward() }
  @progress = 0.0
}

pub fn go_to(moment: Size) {
  if edit @review is some(shown) { shown.go_to(moment) }
  @progress = head_start
  bring_ring_into_view()
}

// On a phone, the button that was pressed may be a screen below the ring and its stepping buttons.
fn bring_ring_into_view() {
  Window.scroll_into_view("stepping")
  Window.scroll_into_view("stage")
}
