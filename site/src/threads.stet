// Lines across the floor, from a card to the cards that it speaks of.
import ./floor_plan { Point, seat_point }
import ./play
import ./statement { Seat }
import ./wording { color_of }

pub view Threads(speaker: Seat) {
  for subject in play.ring.subjects(speaker) {
    from = seat_point(speaker, play.ring.size())
    to = seat_point(subject, play.ring.size())

    // Bending toward the hub keeps a thread between two neighbors out from under them.
    bend = Point { x: (from.x + to.x) / 12.0, y: (from.y + to.y) / 12.0 }
    <path class="thread color-{color_of(subject).name}" d="M {from} Q {bend} {to}"/>
  }
}
