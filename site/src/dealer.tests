import ./game { Game }

test "a dealt ring is what its level promises" {
  level = each(Level.all)
  puzzle = deal(level, each(0..6))
  ring = puzzle.ring
  expect ring.size() == level.size and puzzle.par() == level.par
  expect ring.settled_patterns().size == 1
  for seat in ring.seats() {
    expect ring.subjects(seat).all(subject => subject != seat and subject < level.size)
  }

  var game = Game(puzzle)
  while game.circle_laps() is none { game.visit(:lit) }

  expect game.position == puzzle.start
  for beam in puzzle.solution(puzzle.start) { game.visit(beam) }

  expect game.is_won() and game.skips() == level.par
}

test "different seeds give different rings" {
  expect Set.of(List.filled_by(20, seed => deal(:medium, seed).ring)).size == 20
}

// Links and saved records name a ring by its seed, so a change to the dealer would spoil them.
test "a seed gives the ring that it always has" {
  puzzle = deal(:medium, 7)
  expect puzzle.start.truths == statement.Truths.of([1, 2, 3])
  expect puzzle.ring.statements == [
    :both_neighbors_right, :if_then(5, 2), :others_right(2), :right(4), :either_lying(1, 3),
    :most_others_lying,
  ]
}
