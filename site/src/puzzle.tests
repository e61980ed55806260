import ./statement { Truths }

const trio = Ring { statements: [:lying(1), :right(2), :both_neighbors_lying] }

fn trio_puzzle() -> Puzzle {
  Puzzle.of(trio, Position { truths: Truths.of([1]), lamp: 1 }) else panic("the trio was refused")
}

test "a puzzle knows its par and its solution" {
  puzzle = trio_puzzle()
  expect puzzle.par() == 1
  expect puzzle.solution(puzzle.start) == [:lit, :shaded, :lit]
  expect puzzle.solution(Position { truths: Truths.of([0]) }).is_empty()
}

test "a ring that settles by itself is refused" {
  expect Puzzle.of(trio, Position { truths: Truths.of([]) }) is none
}

test "a ring that can never settle is refused" {
  liars = Ring { statements: [:lying(1), :lying(2), :lying(0)] }
  expect Puzzle.of(liars, Position { truths: Truths.of([]) }) is none
}

test "a start that isn't on the ring is refused" {
  expect Puzzle.of(trio, Position { truths: Truths.of([1]), lamp: 3 }) is none
  expect Puzzle.of(trio, Position { truths: Truths.of([1, 3]), lamp: 1 }) is none
}
