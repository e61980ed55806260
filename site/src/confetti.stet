import ./floor_plan { polar }
import ./statement { max_cards }
import ./wording { color_of }

const piece_count = 72

// Steps of this angle never line up, so the pieces look scattered with no need for chance.
const golden_angle = 137.5

pub view Confetti() {
  <svg class="confetti" viewBox="-500 -500 1000 1000" aria-hidden="true">
    for i in 0..piece_count {
      landing = polar(F64(150 + i * 53 % 340), F64(i) * golden_angle)
      <rect
        class="color-{color_of(i % max_cards).name}"
        width="18"
        height="9"
        style.translate="{landing.x}px {landing.y}px"
        style.rotate="{i * 47}deg"
        style.animation-delay="{i % 9 * 30}ms"
      />
    }
  </svg>
}
