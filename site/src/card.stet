// One card on the carousel. These are HTML, so that their words wrap.
import icons { Icon }
import ./face { Face }
import ./floor_plan
import ./play
import ./scene
import ./sentence { Sentence }
import ./statement { Seat }
import ./wording { color_of, value_name }

// `examined` is the card that the pointer or the focus is on.
pub view Card(seat: Seat, edit examined: Seat?) {
  live color = color_of(seat)
  live is_true = scene.truths.at(seat)
  live middle = floor_plan.seat_point(seat, scene.ring.size())

  fn leave() {
    if @examined == seat { @examined = none }
  }

  <li
    id={@color.name}
    class="seat color-{@color.name}"
    class.next={scene.game.position.lamp == seat and not scene.is_settled}
    class.roomy={floor_plan.is_roomy(scene.ring.size())}
    style.left="{50.0 + @middle.x / 10.0}%"
    style.top="{50.0 + @middle.y / 10.0}%"
    on.pointerenter={@examined = seat}
    on.pointerleave={leave()}
  >
    <button
      class="placard plain"
      class.true={@is_true}
      class.false={not @is_true}
      on.click={play.cycle_guess(seat)}
      on.keyup.tab={@examined = seat}
      on.blur={leave()}
    >
      <span class="heading">
        <b class="name">{@color.label}</b>
        <span class="value">{value_name(@is_true)}</span>
      </span>
      <span class="portrait"><Face color={@color} is_lying={not @is_true}/></span>
      <span class="statement">
        <Sentence pieces={wording.sentence(scene.ring.statements[seat])}/>
      </span>
    </button>
    <Standing agrees={scene.ring.agrees(seat, scene.truths)}/>
    if play.pencil.guess(seat) is some(guess) {
      <Guess value={guess} clashes={play.pencil.clashes(scene.ring, seat)}/>
    }
    if scene.game.turns.last() is some(turn) and turn.from.lamp == seat {
      <span class="visit {turn.beam.name}">
        if turn.beam == :shaded { "skipped" }
      </span>
    }
  </li>
}

view Standing(agrees: Bool) {
  <span class="standing" class.agrees={agrees}>
    <Icon name={if agrees { icons.check } else { icons.zap }}/>
    if agrees { "agrees" } else { "disagrees" }
  </span>
}

view Guess(value: Bool, clashes: Bool) {
  <span class="guess" class.clashes={clashes}>
    <Icon name={icons.pencil}/>
    if clashes { "{value_name(value)} won’t fit" } else { "ends {value_name(value)}?" }
  </span>
}
