import ./samples { trio }
import ./statement { Truths }

fn trio_puzzle() -> Puzzle {
  Puzzle.of(trio, Position { truths: Truths.of([1]), lamp: 1 }) else panic("the trio was refused")
}

test "a puzzle knows its par and its solution" {
  puzzle = trio_puzzle()
  expect puzzle.par() == 1 and puzzle.ending == Truths.of([0])
  expect puzzle.solution(puzzle.start) == [:lit, :shaded, :lit]
  expect puzzle.solution(Position { truths: Truths.of([0]) }).is_empty()
}

test "a ring that settles by itself is refused" {
  expect Puzzle.of(trio, Position { truths: Truths.of([]) }) is none
}

test "a ring that can never settle is refused" {
  liars = Ring { statements: [:lying(1), :lying(2), :lying(0)] }
  expect Puzzle.of(liars, Position { truths: Truths.of([]) }) is none
}

test "a start that isn't on the ring is refused" {
  expect Puzzle.of(trio, Position { truths: Truths.of([1]), lamp: 3 }) is none
  expect Puzzle.of(trio, Position { truths: Truths.of([1, 3]), lamp: 1 }) is none
}

// Each ring below has no dead end and needs a skip, so its one fault is all that's against it.
fn needs_a_skip(ring: Ring, start: Position) -> Bool {
  chart.survey(ring) is some(found) and found.at(start).skips >= 1
}

test "a ring with two endings is refused" {
  friends = Ring { statements: [:right(1), :right(2), :right(0)] }
  start = Position { truths: Truths.of([1]) }
  expect friends.settled_patterns() == [Truths.of([]), Truths.of([0, 1, 2])]
  expect needs_a_skip(friends, start) and Puzzle.of(friends, start) is none
}

test "a start that the lamp never comes back to is refused" {
  ring = Ring { statements: [:right(1), :right(2), :one_neighbor_lying] }
  start = Position { truths: Truths.of([1]) }
  expect needs_a_skip(ring, start) and Puzzle.of(ring, start) is none
  expect Puzzle.of(ring, Position { truths: Truths.of([0, 1]) }) is not none
}

test "a card that names itself is refused" {
  ring = Ring { statements: [:right(1), :lying(2), :either_lying(0, 2)] }
  start = Position { truths: Truths.of([0]) }
  expect needs_a_skip(ring, start) and Puzzle.of(ring, start) is none
}

test "a card that names an empty seat is refused" {
  // An empty seat reads as lying, so this would play just as the trio does.
  ring = Ring { statements: [:alike(1, 3), :right(2), :both_neighbors_lying] }
  start = trio_puzzle().start
  expect needs_a_skip(ring, start) and Puzzle.of(ring, start) is none
}
