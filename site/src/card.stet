// One card on the carousel. These are HTML, so that their words wrap.
import icons { Icon }
import ./face { Face }
import ./floor_plan
import ./play
import ./sentence { Sentence }
import ./statement { Seat }
import ./wording { color_of, value_name }

pub view Card(seat: Seat) {
  live color = color_of(seat)
  live is_true = play.truths.at(seat)
  live agrees = play.ring.agrees(seat, play.truths)
  live middle = floor_plan.seat_point(seat, play.ring.size())
  live is_next = play.current.position.lamp == seat and not play.is_won

  <li
    id={@color.name}
    class="seat color-{@color.name}"
    class.next={@is_next}
    style.left="{50.0 + @middle.x / 10.0}%"
    style.top="{50.0 + @middle.y / 10.0}%"
  >
    <div class="placard" class.true={@is_true} class.false={not @is_true}>
      <span class="heading">
        <b class="name">{@color.label}</b>
        <span class="value">{value_name(@is_true)}</span>
      </span>
      <span class="portrait"><Face color={@color} is_lying={not @is_true}/></span>
      <span class="statement">
        <Sentence pieces={wording.sentence(play.ring.statements[seat])}/>
      </span>
    </div>
    <span class="standing" class.agrees={@agrees}>
      <Icon name={if @agrees { icons.check } else { icons.zap }}/>
      if @agrees { "agrees" } else { "disagrees" }
    </span>
    if play.current.turns.last() is some(turn) and turn.from.lamp == seat {
      <span class="visit {turn.beam.name}">
        if turn.beam == :shaded { "skipped" }
      </span>
    }
  </li>
}
