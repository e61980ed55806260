// The lamp's shade, which is down for as long as anything holds it.
import ./ring { Beam }

const main_button = 0

pub type Key = space | enter

// Each is kept apart, so that lifting a finger doesn't undo a key that's still held.
type Holder = mouse_or_pen | finger(id: Int) | key(Key)

var holders = Set<Holder>()

pub live is_down = not @holders.is_empty()
pub live beam: Beam = if @is_down { :shaded } else { :lit }

fn hold(holder: Holder) { @holders.add(holder) }

fn release(holder: Holder) { _ = @holders.swap_remove(holder) }

fn holder_of(event: PointerEvent) -> Holder {
  if event.touch { :finger(event.id) } else { :mouse_or_pen }
}

pub fn hold_pointer(event: PointerEvent) {
  // A right or a middle click never lowers the shade. A finger or a pen's tip counts as button 0.
  claim before hold(_) { event.button == 0 }

  if event.button == main_button { hold(holder_of(event)) }
}

pub fn release_pointer(event: PointerEvent) { release(holder_of(event)) }

pub fn release_mouse_button(event: PointerEvent) {
  if event.button == main_button { release(holder_of(event)) }
}

pub fn hold_key(key: Key) { hold(:key(key)) }

pub fn release_key(key: Key) { release(:key(key)) }

pub fn release_all() { @holders = Set() }

// A key that's let go in another window is never reported.
task release_on_leaving {
  loop {
    await Window.wait_for(["blur"])
    release_all()
  }
}
