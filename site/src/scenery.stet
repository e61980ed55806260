// The carousel's floor and rim, seen from above.
import ./floor_plan { polar, wedge }

const stripe_count = 24
const stripe_degrees = 360.0 / F64(stripe_count)

pub view Scenery(is_festive: Bool) {
  <defs>
    <radialGradient id="floor-shadow">
      <stop offset="0.2" stop-color="#120e24" stop-opacity="0.9"/>
      <stop offset="1" stop-color="#120e24" stop-opacity="0.1"/>
    </radialGradient>
  </defs>
  for i in 0..stripe_count {
    <g class.odd={i % 2 == 1} transform="rotate({F64(i) * stripe_degrees})">
      <path class="scallop" d="M -58 -446 A 60 60 0 0 1 58 -446 Z"/>
      <path class="stripe" d={wedge(452.0, stripe_degrees)}/>
    </g>
  }
  <circle class="gloom" class.festive={is_festive} r="452" fill="url(#floor-shadow)"/>
  <circle class="rim" r="452"/>
  for i in 0..2 * stripe_count {
    bulb = polar(452.0, F64(i) * stripe_degrees / 2.0)
    <circle
      class="bulb"
      class.festive={is_festive}
      style.animation-delay="{i % 3 * -300}ms"
      cx={bulb.x}
      cy={bulb.y}
      r="5.5"
    />
  }
  <circle class="track" r={floor_plan.lamp_radius}/>
}
