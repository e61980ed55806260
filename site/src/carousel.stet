// The whole picture: the floor, and the cards on top of it.
import ./card { Card }
import ./confetti { Confetti }
import ./lamp { Lamp }
import ./reviewing
import ./scene
import ./scenery { Scenery }
import ./statement { Seat }
import ./threads { Threads }

pub view Carousel() {
  var examined: Seat? = none

  <div
    class="carousel"
    class.reviewed={reviewing.is_open}
    class.best-way={reviewing.is_on_best_way}
  >
    if reviewing.is_on_best_way {
      <p class="banner">"Best way, " <small>"not your game"</small></p>
    } else if reviewing.is_open {
      <p class="banner">"Review"</p>
    }
    <svg viewBox="-500 -500 1000 1000" aria-hidden="true">
      <Scenery is_festive={scene.is_festive}/>
      if @examined is some(speaker) { <Threads speaker={speaker}/> }
      <Lamp/>
      <Hub/>
    </svg>
    <ol aria-label="The cards, in the order that the lamp visits them">
      for seat in scene.ring.seats() {
        <Card seat={seat} examined={edit @examined}/>
      }
    </ol>
    if scene.is_festive { <Confetti/> }
  </div>
}

view Hub() {
  <circle class="hub" class.settled={scene.is_settled} r="84"/>
  <text class="tally" y="8">"{scene.ring.agreeing_count(scene.truths)}/{scene.ring.size()}"</text>
  <text class="caption" y="42">"agree"</text>
}
