import ./chart { fewest_skips }
import ./game { played_on }
import ./samples { five_skip_win }

test "a skip can be wasted, and another missed, in a game that's won" {
  expect find(played_on(6, five_skip_win)) == [
    Slip { moment: 5, seat: 0, beam: :shaded, cost: 1 },
    Slip { moment: 6, seat: 1, beam: :lit, cost: 1 },
  ]
}

test "watching and a perfect game have no slips" {
  for row in ["", "l".repeat(12), "slsllllsl"] { expect find(played_on(6, row)) == [] }
}

test "a visit that's taken back doesn't count" {
  var game = played_on(12, "lllslllsl")
  expect find(game) == [Slip { moment: 8, seat: 0, beam: :lit, cost: 2 }]
  game.rewind(8)
  expect find(game) == []
}

test "20,000 skips are 13,333 slips" {
  slips = find(played_on(1, "s".repeat(20_000)))
  expect slips.size == 13_333 and slips.sum(slip => slip.cost) == 20_000
  expect slips.first() == Slip { moment: 1, seat: 1, beam: :shaded, cost: 2 }
  expect slips.last() == Slip { moment: 19_999, seat: 1, beam: :shaded, cost: 2 }
}

// This goes by a search of its own, and not by the chart.
fn searched_finish(game: Game) -> Int {
  game.skips() + (fewest_skips(game.ring(), game.position) else panic("it's a dead end"))
}

test "the slips are the rises that a search after each visit finds" (beams: List<Beam>) {
  var game = played_on(each(1, 3, 6), ""), expected = List<Slip>()
  for moment, beam in beams {
    (before, seat) = (searched_finish(game), game.position.lamp)
    game.visit(beam)
    cost = searched_finish(game) - before
    if cost != 0 { expected.push(Slip { moment, seat, beam, cost }) }
  }

  expect find(game) == expected
}
