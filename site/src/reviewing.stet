// The review that's open, if there is one, and the lamp's travel in it.
import ./overlay
import ./play { head_start }
import ./review { Review }
import ./settings
import ./shade

pub var review: Review? = none

// While a review is open, the game stays just as it was, with its lamp stopped and its shade up.
tested claim if @review is some(shown) {
  shown.game == play.current and (play.is_paused or play.is_won) and not shade.is_down
}

pub var progress = head_start

// Whether the lamp is going along the best way by itself.
pub var is_running = false

pub live is_open = @review is not none
pub live is_on_best_way = @review?.is_on_best_way() == true
pub live next_best_beam = @review?.next_best_beam()

// Each move that's made by hand stops the lamp, as it does in play.
fn stop_lamp_at(place: F64) {
  @is_running = false
  @progress = place
}

pub fn open() {
  shade.release_all()
  play.stop_for_review(opened => {
    @review = opened
    @progress = head_start
    bring_ring_into_view()
  })
}

pub fn close() {
  @review = none
  @is_running = false
}

pub fn step_back() {
  if edit @review is some(shown) { shown.step_back() }
  stop_lamp_at(head_start)
}

pub fn step_forward() {
  if edit @review is some(shown) { shown.step_forward() }
  stop_lamp_at(0.0)
}

pub fn go_to(moment: Size) {
  if edit @review is some(shown) { shown.go_to(moment) }
  stop_lamp_at(head_start)
  bring_ring_into_view()
}

pub fn toggle_best_way() {
  if edit @review is some(shown) { shown.toggle_best_way() }
  stop_lamp_at(head_start)
  bring_ring_into_view()
}

pub fn toggle_running() { @is_running = not @is_running }

// On a phone, the button that was pressed may be a screen below the ring and its stepping buttons.
fn bring_ring_into_view() {
  Window.scroll_into_view("stepping")
  Window.scroll_into_view("stage")
}

task follow_best_way {
  run while @is_running and overlay.shown is none

  var last_frame = await Window.next_frame()
  loop {
    now = await Window.next_frame()
    @progress += settings.pace.travel(now - last_frame)
    last_frame = now
    if @progress >= 1.0 {
      step_forward()
      @is_running = @next_best_beam is not none
    }
  }
}
