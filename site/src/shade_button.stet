import icons { Icon }
import ./play
import ./shade

table caption(is_down: Bool, is_paused: Bool) -> Str {
  false | _     => "Hold to shade the lamp"
  true  | false => "The lamp is shaded"
  true  | true  => "Paused, so press Run"
}

pub view ShadeButton() {
  <button
    class="shade plain"
    aria-label="Hold to shade the lamp"
    aria-pressed={shade.is_down}
    on.pointerdown={shade.hold_pointer(event)}
    // With a handler for moves, the button hears the pointer lift even after it has slid off.
    on.pointermove={}
    on.pointerup={shade.release_pointer(event)}
    on.pointercancel={shade.release_pointer(event)}
    // While another mouse button is down, the main one sends no pointerdown or pointerup. Nor is
    // the pointer followed if that other button was pressed elsewhere, so leaving has to let go.
    on.mousedown={shade.hold_pointer(event)}
    on.mouseup={shade.release_mouse_button(event)}
    on.pointerleave={shade.release_pointer(event)}
    on.contextmenu={event.prevent_default()}
    on.keydown.enter={shade.hold_key(:enter)}
    on.keyup={if event.key == "Enter" { shade.release_key(:enter) }}
    on.blur={shade.release_key(:enter)}
  >
    <Icon name={if shade.is_down { icons.lightbulb_off } else { icons.lightbulb }}/>
    <span>{caption(shade.is_down, play.is_paused)}</span>
    <kbd>"Space"</kbd>
  </button>
}
