import ./game { Game }

// These were worked out by a separate program, which shares no code with the page.
const pars = [1, 1, 2, 2, 2, 3, 2, 3, 3, 4, 4, 5]

const endings: List<List<Seat>> = [
  [0], [0], [0, 1, 2], [0, 3, 4], [0, 1, 3, 4], [0, 1, 2, 3], [1, 2, 5], [2, 4, 5], [4, 5, 6],
  [0, 1, 5], [0, 4, 6], [0, 1, 3],
]

test "each ring has its par, and just one way to be settled" {
  number = each(1..=length)
  puzzle = stop(number).puzzle()
  expect stops.size == length
  expect puzzle.par() == pars[number - 1]
  expect puzzle.ring.settled_patterns() == [Truths.of(endings[number - 1])]
}

// The lit visits that bring a game back to where it started.
fn circle(puzzle: Puzzle) -> Game {
  var game = Game(puzzle)
  while game.circle_laps() is none { game.visit(:lit) }

  game
}

test "each ring starts on its circle, so watching is free" {
  puzzle = stop(each(1..=length)).puzzle()
  expect circle(puzzle).position == puzzle.start
}

test "The Long Way is as its tip says" {
  puzzle = stop(5).puzzle()
  game = circle(puzzle)
  expect game.circle_laps() == 4
  expect game.turns.count(
    turn => puzzle.chart.by_way_of(puzzle.ring, turn.from, :shaded).skips == 2
  ) == 1
}
