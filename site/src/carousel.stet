// The whole picture: the floor, and the cards on top of it.
import ./card { Card }
import ./confetti { Confetti }
import ./lamp { Lamp }
import ./play
import ./scenery { Scenery }
import ./statement { Seat }
import ./threads { Threads }

pub view Carousel() {
  var examined: Seat? = none

  <div class="carousel">
    <svg viewBox="-500 -500 1000 1000" aria-hidden="true">
      <Scenery is_festive={play.is_won}/>
      if @examined is some(speaker) { <Threads speaker={speaker}/> }
      <Lamp/>
      <Hub/>
    </svg>
    <ol aria-label="The cards, in the order that the lamp visits them">
      for seat in play.ring.seats() {
        <Card seat={seat} examined={edit @examined}/>
      }
    </ol>
    if play.is_won { <Confetti/> }
  </div>
}

view Hub() {
  <circle class="hub" class.settled={play.is_won} r="84"/>
  <text class="tally" y="8">"{play.ring.agreeing_count(play.truths)}/{play.ring.size()}"</text>
  <text class="caption" y="42">"agree"</text>
}
