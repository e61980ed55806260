// A ring that's fit to deal. Other files can only get one from `Puzzle.of`, so what's proved here
// holds for every ring that the page shows.
import ./chart { Chart }
import ./ring { Beam, Position, Ring }
import ./statement { Truths }

pub type Puzzle {
  pub readonly ring: Ring,
  pub readonly start: Position,
  pub readonly chart: Chart,
  pub readonly ending: Truths,
  // The positions that the lamp goes through if it's left alone.
  circle: List<Position>,
}
  claim @ring.contains(@start)
  claim @chart.is_right(@ring)
  claim @chart.at(@start).skips >= 1
  // No card speaks of itself, or of a seat that the ring doesn't have.
  claim every seat in 0..@ring.size() {
    every subject in @ring.subjects(seat) { subject != seat and subject < @ring.size() }
  }
  // Just one pattern satisfies every card.
  claim @ending.bits < @ring.pattern_count()
  claim every truths: Truths {
    if truths.bits < @ring.pattern_count() { @ring.is_settled(truths) == (truths == @ending) }
  }
  // Light alone never leaves the circle, and par is within reach all the way round it.
  claim @circle.has(@start)
  claim every position in @circle {
    @ring.contains(position)
      and @circle.has(@ring.visit(position, :lit))
      and @chart.at(position).skips == @chart.at(@start).skips
  }

// Gives none unless the ring keeps all of a Puzzle's promises.
pub fn Puzzle.of(ring: Ring, start: Position) -> Puzzle? {
  claim if result is some(puzzle) { puzzle.ring == ring and puzzle.start == start }

  if not ring.contains(start) or not ring.is_well_formed() { return none }
  [ending] = ring.settled_patterns() else return none
  circle = try circle_from(ring, start)
  found = try chart.survey(ring)
  par = found.at(start).skips
  if par == 0 or not found.is_right(ring) or circle.any(it => found.at(it).skips != par) {
    return none
  }

  Puzzle { ring, start, chart: found, ending, circle }
}

// Follows the light until it's back at the start. Gives none if it never will be.
fn circle_from(ring: Ring, start: Position) -> List<Position>? {
  require ring.contains(start)
  claim if result is some(circle) {
    circle.has(start) and every position in circle {
      ring.contains(position) and circle.has(ring.visit(position, :lit))
    }
  }

  var circle = List<Position>(), next = start
  for _ in 0..ring.pattern_count() * ring.size() {
    circle.push(next)
    next = ring.visit(next, :lit)
    if next == start { return circle }
  }

  none
}

// The fewest skips that can win.
pub fn Puzzle.par(self) -> Size { @chart.at(@start).skips }

// The beams of a perfect game from this position.
pub fn Puzzle.solution(self, from: Position) -> List<Beam> {
  require @ring.contains(from)
  claim terminates
  claim never panics
  claim @ring.is_settled(played(@ring, from, result).truths)
  claim skips_in(result) == @chart.at(from).skips
  claim result.size == @chart.at(from).visits

  // It stops as soon as the ring is settled.
  claim every n in 0..result.size {
    not @ring.is_settled(played(@ring, from, result[..n]).truths)
  }

  // No skip along the way is wasted.
  claim every n in 0..=result.size { wastes_nothing(self, from, result[..n]) }

  var position = from, beams = List<Beam>()
  while not @ring.is_settled(position.truths) {
    invariant position == played(@ring, from, beams)
    invariant skips_in(beams) + @chart.at(position).skips == @chart.at(from).skips
    invariant every n in 0..=beams.size { wastes_nothing(self, from, beams[..n]) }
    invariant beams.size + @chart.at(position).visits == @chart.at(from).visits
    invariant every n in 0..beams.size {
      not @ring.is_settled(played(@ring, from, beams[..n]).truths)
    }

    decreases @chart.at(position).visits

    beam = @chart.best_beam(@ring, position)
    beams.push(beam)
    position = @ring.visit(position, beam)
  }

  beams
}

pub fn skips_in(beams: [Beam]) -> Int { beams.count(beam => beam == :shaded) }

// Where these visits lead.
pub spec fn played(ring: Ring, from: Position, beams: [Beam]) -> Position {
  require ring.contains(from)
  claim ring.contains(result)
  claim result.lamp == (from.lamp + beams.size) % ring.size()

  last = beams.last() else return from
  ring.visit(played(ring, from, beams[..beams.size - 1]), last)
}

// A game can be played in two sittings.
pub proof fn played_splits(ring: Ring, from: Position, beams: [Beam], at: Int) {
  require ring.contains(from) and 0 <= at <= beams.size
  claim played(ring, from, beams) == played(ring, played(ring, from, beams[..at]), beams[at..])

  if at < beams.size { played_splits(ring, from, beams[..beams.size - 1], at) }
}

// Whether each of these skips brought a win one skip nearer.
pub spec fn wastes_nothing(puzzle: Puzzle, from: Position, beams: [Beam]) -> Bool {
  require puzzle.ring.contains(from)

  end = played(puzzle.ring, from, beams)
  skips_in(beams) + puzzle.chart.at(end).skips == puzzle.chart.at(from).skips
}

// From any position, the chart's number of skips is the fewest that can win.
pub proof fn nothing_beats_the_chart(puzzle: Puzzle, from: Position, beams: [Beam]) {
  require puzzle.ring.contains(from)

  spec end = played(puzzle.ring, from, beams)
  claim skips_in(beams) + puzzle.chart.at(end).skips >= puzzle.chart.at(from).skips
  claim if puzzle.ring.is_settled(end.truths) { skips_in(beams) >= puzzle.chart.at(from).skips }

  if beams.size > 0 {
    nothing_beats_the_chart(puzzle, from, beams[..beams.size - 1])
  }
}

// Of the ways to win in that many skips, none has fewer visits than the chart gives.
pub proof fn nothing_is_quicker(puzzle: Puzzle, from: Position, beams: [Beam]) {
  require puzzle.ring.contains(from) and wastes_nothing(puzzle, from, beams)

  spec end = played(puzzle.ring, from, beams)
  claim beams.size + puzzle.chart.at(end).visits >= puzzle.chart.at(from).visits
  claim if puzzle.ring.is_settled(end.truths) { beams.size >= puzzle.solution(from).size }

  if beams.size > 0 {
    nothing_beats_the_chart(puzzle, from, beams[..beams.size - 1])
    nothing_is_quicker(puzzle, from, beams[..beams.size - 1])
  }
}

// However it's played, a puzzle takes par skips at the least, and so it never settles by itself.
pub proof fn nothing_beats_par(puzzle: Puzzle, beams: [Beam]) {
  spec end = played(puzzle.ring, puzzle.start, beams)
  claim skips_in(beams) + puzzle.chart.at(end).skips >= puzzle.par()
  claim if puzzle.ring.is_settled(end.truths) { skips_in(beams) >= puzzle.par() }
  claim if every beam in beams { beam == :lit } { not puzzle.ring.is_settled(end.truths) }

  nothing_beats_the_chart(puzzle, puzzle.start, beams)
}

// However long the lamp is watched before the first skip, par can still be reached.
pub proof fn watching_is_free(puzzle: Puzzle, beams: [Beam]) {
  require every beam in beams { beam == :lit }

  spec end = played(puzzle.ring, puzzle.start, beams)
  claim puzzle.circle.has(end)
  claim puzzle.chart.at(end).skips == puzzle.par()

  if beams.size > 0 { watching_is_free(puzzle, beams[..beams.size - 1]) }
}
