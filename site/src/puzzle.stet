// A ring that's fit to deal. Other files can only get one from `Puzzle.of`, so what's proved here
// holds for every ring that the page shows.
import ./chart { Chart }
import ./ring { Beam, Position, Ring }

pub type Puzzle { pub readonly ring: Ring, pub readonly start: Position, pub readonly chart: Chart }
  claim @ring.contains(@start)
  claim @chart.is_right(@ring)
  claim @chart.at(@start).skips >= 1

// Gives none if the ring has a dead end, or would settle with no help.
pub fn Puzzle.of(ring: Ring, start: Position) -> Puzzle? {
  claim if result is some(puzzle) { puzzle.ring == ring and puzzle.start == start }

  found = try chart.survey(ring)
  if not ring.contains(start) or found.at(start).skips == 0 or not found.is_right(ring) {
    return none
  }

  Puzzle { ring, start, chart: found }
}

// The fewest skips that can win.
pub fn Puzzle.par(self) -> Size { @chart.at(@start).skips }

// The beams of a perfect game from this position.
pub fn Puzzle.solution(self, from: Position) -> List<Beam> {
  require @ring.contains(from)
  claim terminates
  claim never panics
  claim @ring.is_settled(played(@ring, from, result).truths)
  claim skips_in(result) == @chart.at(from).skips

  var position = from, beams = List<Beam>()
  while not @ring.is_settled(position.truths) {
    invariant position == played(@ring, from, beams)
    invariant skips_in(beams) + @chart.at(position).skips == @chart.at(from).skips
    decreases @chart.at(position).visits

    beam = @chart.best_beam(@ring, position)
    beams.push(beam)
    position = @ring.visit(position, beam)
  }

  beams
}

pub fn skips_in(beams: [Beam]) -> Int { beams.count(beam => beam == :shaded) }

// Where these visits lead.
pub spec fn played(ring: Ring, from: Position, beams: [Beam]) -> Position {
  require ring.contains(from)
  claim ring.contains(result)

  last = beams.last() else return from
  ring.visit(played(ring, from, beams[..beams.size - 1]), last)
}

// However it's played, a puzzle takes par skips at the least, and so it never settles by itself.
pub proof fn nothing_beats_par(puzzle: Puzzle, beams: [Beam]) {
  spec end = played(puzzle.ring, puzzle.start, beams)
  claim skips_in(beams) + puzzle.chart.at(end).skips >= puzzle.par()
  claim if puzzle.ring.is_settled(end.truths) { skips_in(beams) >= puzzle.par() }
  claim if every beam in beams { beam == :lit } { not puzzle.ring.is_settled(end.truths) }

  if beams.size > 0 { nothing_beats_par(puzzle, beams[..beams.size - 1]) }
}
