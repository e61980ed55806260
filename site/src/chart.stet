// The solver. It charts how far every position of a ring is from a settled one.
import ./ring { Beam, Position, Ring }
import ./statement { max_cards, seat_before, Truths }

// The fewest skips that settle the ring, and the fewest visits in which that many can do it.
pub data Distance { skips: Size = 0, visits: Size = 0 }

pub fn Distance.is_nearer_than(self, other: Distance) -> Bool {
  @skips < other.skips or (@skips == other.skips and @visits < other.visits)
}

// The distance from one visit further back.
pub fn Distance.plus(self, beam: Beam) -> Distance {
  Distance { skips: if beam == :shaded { @skips + 1 } else { @skips }, visits: @visits + 1 }
}

pub data Chart { distances: List<Distance> }

fn index(position: Position) -> Int { Int(position.truths.bits) * max_cards + position.lamp }

fn Chart.covers(self, ring: Ring) -> Bool { @distances.size == ring.pattern_count() * max_cards }

pub fn Chart.at(self, position: Position) -> Distance { @distances[index(position)] }

// The distance from here, if the next visit has this beam and the rest are played perfectly.
pub fn Chart.by_way_of(self, ring: Ring, position: Position, beam: Beam) -> Distance {
  @at(ring.visit(position, beam)).plus(beam)
}

pub fn Chart.best_beam(self, ring: Ring, position: Position) -> Beam {
  shaded = @by_way_of(ring, position, :shaded)
  if shaded.is_nearer_than(@by_way_of(ring, position, :lit)) { :shaded } else { :lit }
}

// A settled position is no distance away, and any other is one visit beyond its best successor.
pub fn Chart.is_right_at(self, ring: Ring, position: Position) -> Bool {
  if ring.is_settled(position.truths) { return @at(position) == Distance {} }

  @at(position) == @by_way_of(ring, position, @best_beam(ring, position))
}

// The search isn't proved. Every proof about a puzzle rests on this check of its answer.
pub fn Chart.is_right(self, ring: Ring) -> Bool {
  claim result
    == (@covers(ring) and every position: Position {
      if ring.contains(position) { @is_right_at(ring, position) }
    })

  if not @covers(ring) { return false }
  for bits in 0..ring.pattern_count() {
    invariant every position: Position {
      if ring.contains(position) and position.truths.bits < bits { @is_right_at(ring, position) }
    }

    for lamp in 0..ring.size() {
      if not @is_right_at(ring, Position { truths: Truths { bits: u8(bits) }, lamp }) {
        return false
      }
    }
  }

  true
}

data Lead { position: Position, distance: Distance }

fn is_nearer(a: Lead, b: Lead) -> Bool { a.distance.is_nearer_than(b.distance) }

// This is Dijkstra's search, run backward from the settled positions. It gives none for a ring that
// has a dead end, which is a position that no skipping can settle.
pub fn survey(ring: Ring) -> Chart? {
  var found = List<Distance?>.filled(ring.pattern_count() * max_cards, none)
  var leads = Heap<Lead>()
  for truths in ring.settled_patterns() {
    for lamp in ring.seats() {
      leads.push(Lead { position: Position { truths, lamp }, distance: Distance {} }, is_nearer)
    }
  }

  var found_count = 0
  while leads.pop(is_nearer) is some(lead) {
    if found[index(lead.position)] is not none { continue }
    found[index(lead.position)] = lead.distance
    found_count += 1
    for (position, beam) in ways_into(ring, lead.position) {
      if found[index(position)] is not none { continue }
      leads.push(Lead { position, distance: lead.distance.plus(beam) }, is_nearer)
    }
  }

  if found_count < ring.pattern_count() * ring.size() { return none }

  // The gaps that are left belong to seats that this ring doesn't have.
  Chart { distances: found.map(distance => distance else Distance {}) }
}

// Each position from which one visit leads to this one, with the beam that does it.
fn ways_into(ring: Ring, position: Position) -> List<(Position, Beam)> {
  lamp = seat_before(position.lamp, ring.size())
  var ways: List<(Position, Beam)> = [(Position { ..position, lamp }, :shaded)]
  for value in [false, true] {
    earlier = Position { truths: position.truths.turned(lamp, value), lamp }
    if ring.visit(earlier, :lit) == position { ways.push((earlier, :lit)) }
  }

  ways
}
