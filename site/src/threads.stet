// Lines across the floor, from a card to the cards that it speaks of.
import ./floor_plan { Point, seat_point }
import ./scene
import ./statement { Seat }
import ./wording { color_of }

pub view Threads(speaker: Seat) {
  for subject in scene.ring.subjects(speaker) {
    from = seat_point(speaker, scene.ring.size())
    to = seat_point(subject, scene.ring.size())

    // Bending toward the hub keeps a thread between two neighbors out from under them.
    bend = Point { x: (from.x + to.x) / 12.0, y: (from.y + to.y) / 12.0 }
    <path class="thread color-{color_of(subject).name}" d="M {from} Q {bend} {to}"/>
  }
}
