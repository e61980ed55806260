// The lamp's shade, which is down for as long as anything holds it.
import ./ring { Beam }

// Each is kept apart, so that lifting a finger doesn't undo a key that's still held.
pub type Holder = pointer(id: Int) | space_key | enter_key

var holders = Set<Holder>()

pub live is_down = not @holders.is_empty()
pub live beam: Beam = if @is_down { :shaded } else { :lit }

pub fn hold(holder: Holder) { @holders.add(holder) }

pub fn release(holder: Holder) { _ = @holders.swap_remove(holder) }

pub fn release_all() { @holders = Set() }

// A key that's let go in another window is never reported.
task release_on_leaving {
  loop {
    await Window.wait_for(["blur"])
    release_all()
  }
}
