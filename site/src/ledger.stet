// A drawing of the recent laps, in which a circle shows up as a repeating pattern.
import ./minutes { Entry, laps_shown }
import ./reviewing
import ./scene
import ./slips { Slip }
import ./statement { Seat }
import ./wording { color_of, name_of, value_name }

const label_width = 52
const column_width = 26
const row_height = 16

fn row_top(seat: Int) -> Int { (seat + 1) * row_height }

pub view Ledger() {
  live first_lap = minutes.first_lap(scene.game)
  live first_visit = minutes.first_visit(scene.game)

  fn column_left(lap: Int) -> Int { label_width + (lap - @first_lap) * column_width }

  <figure class="ledger">
    <svg
      viewBox="0 0 {label_width + laps_shown * column_width} {row_top(scene.ring.size())}"
      role="img"
      aria-label="What each card showed on the last few laps"
    >
      <text class="label" y="10">"Lap"</text>
      for lap in @first_lap..@first_lap + laps_shown {
        <text class="lap" x={column_left(lap) + column_width / 2} y="10">{lap + 1}</text>
      }
      for seat in scene.ring.seats() { <Row seat={seat}/> }
      for entry in minutes.entries(scene.game) {
        <Mark entry={entry} left={column_left(entry.lap)}/>
      }
      if not scene.is_settled {
        <rect
          class="cursor"
          x={column_left(minutes.current_lap(scene.game)) + 2}
          y={row_top(scene.game.position.lamp) + 2}
          width={column_width - 4}
          height={row_height - 4}
          rx="3"
        />
      }
      for slip in reviewing.review?.slips_in_sight(@first_visit) else [] {
        <SlipMark slip={slip} left={column_left(minutes.lap_of(scene.game, slip.moment))}/>
      }
    </svg>
    <figcaption>
      if reviewing.is_on_best_way {
        "The marks on green are the best way’s, and not yours."
      } else if reviewing.is_open {
        "Solid is true, hollow is false, a cross is a skip, and a flag is a slip."
      } else if scene.game.circle_laps() is some(laps) {
        <span id="circle">"Full circle! Left alone, this repeats every {laps} laps forever."</span>
      } else {
        "Solid is true, hollow is false, and a cross is a skip."
      }
    </figcaption>
  </figure>
}

view Row(seat: Seat) {
  <text class="name color-{color_of(seat).name}" y={row_top(seat) + 12}>{name_of(seat)}</text>
  <path
    class="rule"
    d="M {label_width} {row_top(seat) + row_height / 2} h {laps_shown * column_width}"
  />
}

view Mark(entry: Entry, left: Int) {
  <g
    class="mark color-{color_of(entry.seat).name} shows-{value_name(entry.value)}"
    transform="translate({left} {row_top(entry.seat)})"
  >
    if reviewing.review is some(review) and entry.number >= review.moment {
      <path class="best-way" d="M 0 0 h {column_width} v {row_height} H 0 Z"/>
    }
    <rect x="2" y="2" width={column_width - 4} height={row_height - 4} rx="3"/>
    if entry.beam == :shaded { <path class="cross" d="M 9 4 l 8 8 m 0 -8 l -8 8"/> }
  </g>
}

view SlipMark(slip: Slip, left: Int) {
  <path
    class="slip"
    transform="translate({left} {row_top(slip.seat)})"
    d="M 0 15 V 0 L 10 4 L 2 8 V 15 Z"
  />
}
