// The lamp, and the light or the shadow that it throws.
import ./floor_plan { degrees }
import ./scene
import ./wording { color_of }

const cone = "M -20 -140 L -100 -430 Q 0 -454 100 -430 L 20 -140 Z"

pub view Lamp() {
  // This keeps counting up past a whole turn, so that the lamp never swings backward to get home.
  live seats_traveled =
    F64(scene.game.puzzle.start.lamp + scene.game.turns.size - 1) + scene.travel.progress

  <defs>
    <radialGradient id="beam" gradientUnits="userSpaceOnUse" cx="0" cy="0" r="450">
      <stop offset="0.25" stop-color="#ffe9a8" stop-opacity="0.9"/>
      <stop offset="1" stop-color="#ffc45c" stop-opacity="0"/>
    </radialGradient>
    <radialGradient id="halo">
      <stop offset="0.2" stop-color="#ffe9a8" stop-opacity="0.9"/>
      <stop offset="1" stop-color="#ffc45c" stop-opacity="0"/>
    </radialGradient>
  </defs>

  // A visit happens as the lamp passes over one of these.
  for seat in scene.ring.seats() {
    stud = floor_plan.polar(floor_plan.lamp_radius, degrees(F64(seat), scene.ring.size()))
    <circle class="stud color-{color_of(seat).name}" cx={stud.x} cy={stud.y} r="9"/>
  }
  <g
    class="lamp"
    class.paused={scene.travel.is_paused}
    class.shaded={scene.is_shaded}
    style.rotate="{degrees(@seats_traveled, scene.ring.size())}deg"
  >
    <path class="shadow" d={cone}/>
    <path class="light" d={cone} fill="url(#beam)"/>
    <path class="arm" d="M 0 -80 V -112"/>
    <g transform="translate(0 {-floor_plan.lamp_radius})"><Lantern/></g>
  </g>
}

view Lantern() {
  <circle class="light" r="84" fill="url(#halo)"/>
  <circle class="glass" r="29"/>
  <path class="filament" d="M -11 6 l 5 -13 l 6 11 l 6 -11 l 5 13"/>
  <path class="cup" d="M -33 4 H 33 A 33 33 0 0 1 -33 4 Z"/>
  <path class="hood" d="M -36 6 H 36 V 0 A 36 36 0 0 0 -36 0 Z"/>
}
