// The character on a card. Its nose grows when it's lying.
import ./wording { Color }

// Each has its own hat, so that they can be told apart without their colors.
table hat(color: Color) -> Str {
  :red    => "M 24 30 Q 20 12 6 12 Q 26 -2 40 16 Q 44 0 50 -6 Q 56 0 60 16 Q 74 -2 94 12 Q 80 12 76 30 Q 50 20 24 30 Z"
  :blue   => "M 16 32 V 25 H 30 L 28 -2 H 72 L 70 25 H 84 V 32 Z"
  :gold   => "M 25 31 L 20 3 L 37 16 L 50 -3 L 63 16 L 80 3 L 75 31 Z"
  :green  => "M 12 34 Q 30 22 44 2 Q 64 8 74 22 L 92 32 Q 50 26 12 34 Z"
  :pink   => "M 50 20 L 22 2 Q 14 18 24 32 Z L 78 2 Q 86 18 76 32 Z"
  :teal   => "M 14 32 V 26 H 26 Q 26 2 50 2 Q 74 2 74 26 H 86 V 32 Z"
  :orange => "M 28 30 L 36 2 H 64 L 72 30 Q 50 24 28 30 Z"
  :violet => "M 12 33 L 30 24 L 58 -8 L 70 24 L 88 33 Q 50 27 12 33 Z"
}

pub view Face(color: Color, is_lying: Bool) {
  <svg class="color-{color.name}" class.lying={is_lying} viewBox="0 -8 100 100" aria-hidden="true">
    <circle class="head" cx="50" cy="56" r="33"/>
    <path class="hat" d={hat(color)}/>
    <circle class="cheek" cx="32" cy="64" r="6"/>
    if is_lying {
      <path class="line" d="M 33 44 l 13 4 M 70 44 l -12 4 M 41 75 q 12 4 21 -4"/>
      <path class="eyes" d="M 39 54 h 0 M 61 54 h 0"/>
      <path class="nose" d="M 52 55 L 118 52 Q 122 54 118 56 L 52 68"/>
    } else {
      <path class="line" d="M 39 71 q 12 12 24 0 M 53 57 q 9 6 0 8"/>
      <path class="eyes" d="M 42 50 v 2 M 63 50 v 2"/>
    }
  </svg>
}
