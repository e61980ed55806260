// The lamp's travel from one card to the next. The game has one, and a review has its own.
import ./settings

// The lamp sets off from clear of the last card, with most of the way to the next still to go.
const head_start = 0.3

pub type Travel {
  // How far the lamp has come from the last card toward the next, from 0 to 1.
  pub readonly progress: F64,
  pub readonly is_paused: Bool,
}

pub fn Travel.new(is_paused: Bool = true) -> Travel { Travel { progress: head_start, is_paused } }

pub fn Travel.pause(edit self) { @is_paused = true }

pub fn Travel.toggle_pause(edit self) { @is_paused = not @is_paused }

// After a visit, the lamp points straight at that card.
pub fn Travel.point_at_card(edit self) { @progress = 0.0 }

// After any other change of moment, it's between the cards.
pub fn Travel.stand_clear(edit self) { @progress = head_start }

// Gives true once the lamp has reached the next card.
pub fn Travel.advance(edit self, distance: F64) -> Bool {
  @progress += distance
  @progress >= 1.0
}

pub fn Travel.is_leaving_card(self) -> Bool { @progress < head_start }

pub fn Travel.is_nearing_card(self) -> Bool { @progress > 1.0 - head_start }

// Tells `move` how far the lamp goes in each frame, until the task that calls this is stopped.
pub fn each_frame(move: fn(F64)) {
  var last_frame = await Window.next_frame()
  loop {
    now = await Window.next_frame()
    move(settings.pace.travel(now - last_frame))
    last_frame = now
  }
}
