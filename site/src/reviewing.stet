// The review that's open, if there is one, and the lamp's travel in it.
import ./overlay
import ./play
import ./review { Review }
import ./shade
import ./travel { Travel, each_frame }

pub var review: Review? = none

// While a review is open, the game stays just as it was, with its lamp stopped and its shade up.
tested claim if @review is some(shown) {
  shown.game == play.current and (play.is_paused or play.is_won) and not shade.is_down
}

// This lamp runs only along the best way.
pub var travel = Travel()

pub live is_paused = @travel.is_paused
pub live is_open = @review is not none
pub live is_on_best_way = @review?.is_on_best_way() == true
pub live next_best_beam = @review?.next_best_beam()

pub fn open() {
  shade.release_all()
  play.stop_for_review(opened => {
    @review = opened
    @travel.stand_clear()
    bring_ring_into_view()
  })
}

pub fn close() {
  @review = none
  @travel.pause()
}

// Each move that's made by hand pauses the lamp, as it does in play.
fn stop_between_cards() {
  @travel.pause()
  @travel.stand_clear()
}

pub fn step_back() {
  if edit @review is some(shown) { shown.step_back() }
  stop_between_cards()
}

pub fn step_forward() {
  @travel.pause()
  show_next_visit()
}

fn show_next_visit() {
  if edit @review is some(shown) { shown.step_forward() }
  @travel.point_at_card()
}

pub fn go_to(moment: Size) {
  if edit @review is some(shown) { shown.go_to(moment) }
  stop_between_cards()
  bring_ring_into_view()
}

pub fn toggle_best_way() {
  if edit @review is some(shown) { shown.toggle_best_way() }
  stop_between_cards()
  bring_ring_into_view()
}

pub fn toggle_pause() { @travel.toggle_pause() }

// On a phone, the button that was pressed may be a screen below the ring and its stepping buttons.
fn bring_ring_into_view() {
  Window.scroll_into_view("stepping")
  Window.scroll_into_view("stage")
}

task run_lamp {
  run while not @is_paused and overlay.shown is none

  await each_frame(distance => if @travel.advance(distance) {
    show_next_visit()
    if @next_best_beam is none { @travel.pause() }
  })
}
