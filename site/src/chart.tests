import ./samples { trio }
import ./statement { Statement }

fn chart_of(ring: Ring) -> Chart { survey(ring) else panic("the ring has a dead end") }

test "distances that were worked out by hand" {
  chart = chart_of(trio)
  expect chart.at(Position { truths: Truths.of([0]), lamp: 2 }) == Distance {}
  expect chart.at(Position { truths: Truths.of([]), lamp: 0 }) == Distance { visits: 1 }

  // Seat 1 turns false, seat 2 has to be shaded to stay false, and then seat 0 turns true.
  expect chart.at(Position { truths: Truths.of([1]), lamp: 1 }) == Distance { skips: 1, visits: 3 }
}

test "a ring that can't be settled has no chart" {
  expect survey(Ring { statements: [:lying(1), :lying(2), :lying(0)] }) is none
}

test "the check refuses a chart with any one distance changed" {
  var chart = chart_of(trio)
  expect chart.is_right(trio)
  position = Position { truths: each(trio.patterns()), lamp: each(trio.seats()) }
  chart.distances[index(position)].skips += 1
  expect not chart.is_right(trio)
}

// A slow and plain model, which searches forward and allows one more skip in each round.
pub fn fewest_skips(ring: Ring, start: Position) -> Int? {
  var seen = Set<Position>(), round: List<Position> = [start], skips = 0
  while not round.is_empty() {
    var next_round = List<Position>()
    for first in round {
      var position = first
      while not seen.has(position) {
        if ring.is_settled(position.truths) { return skips }
        seen.add(position)
        next_round.push(ring.visit(position, :shaded))
        position = ring.visit(position, :lit)
      }
    }

    round = next_round
    skips += 1
  }

  none
}

test "the chart matches a search forward from each position" (statements: [Statement; 4]) {
  ring = Ring { statements: statements[..] }
  positions =
    ring.patterns().flat_map(truths => ring.seats().map(lamp => Position { truths, lamp }))
  expected = positions.map(position => fewest_skips(ring, position))
  if survey(ring) is some(chart) {
    expect chart.is_right(ring)
    expect positions.map(position => some(Int(chart.at(position).skips))) == expected
  } else {
    expect expected.has(none)
  }
}
