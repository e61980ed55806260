// What the statement comes to, said by seat 0 of five, as seats 1 and 4 go through false and false,
// false and true, true and false, and true and true. Those two are its neighbors.
fn truth_table(statement: Statement) -> List<Bool> {
  cases = [Truths.of([]), Truths.of([4]), Truths.of([1]), Truths.of([1, 4])]
  cases.map(truths => statement.holds(0, 5, truths))
}

test "statements about one or two cards" {
  expect truth_table(:right(1)) == [false, false, true, true]
  expect truth_table(:lying(4)) == [true, false, true, false]
  expect truth_table(:alike(1, 4)) == [true, false, false, true]
  expect truth_table(:either_lying(1, 4)) == [true, true, true, false]
  expect truth_table(:if_then(1, 4)) == [true, true, false, true]
}

test "neighbors wrap around the ring" {
  expect truth_table(:both_neighbors_right) == [false, false, false, true]
  expect truth_table(:both_neighbors_lying) == [true, false, false, false]
  expect truth_table(:one_neighbor_lying) == [false, true, true, false]
  expect Statement.both_neighbors_right.holds(4, 5, Truths.of([3, 0]))
}

test "a tie isn't most" {
  expect truth_table(:most_others_lying) == [true, true, true, false]
  expect Statement.most_others_lying.holds(0, 4, Truths.of([0, 2]))
  expect not Statement.most_others_lying.holds(0, 4, Truths.of([1, 2]))
}

test "a count leaves out the speaker" {
  expect truth_table(:others_right(1)) == [false, true, true, false]
  expect Statement.others_right(2).holds(0, 5, Truths.of([0, 2, 3]))
}

test "only its subjects can change a statement" (
  statement: Statement,
  size: RingSize,
  truths: Truths,
  seat: Seat,
) {
  speaker = each(seats(size))
  if statement.subjects(speaker, size).has(seat) { return }
  flipped = truths.turned(seat, not truths.at(seat))
  expect statement.holds(speaker, size, flipped) == statement.holds(speaker, size, truths)
}

// `only_subjects_matter` would allow extra subjects, and the page would draw threads to them.
test "a statement's subjects are just the cards that it speaks of" {
  cases: List<(Statement, List<Seat>)> = [
    (:right(2), [2]),
    (:lying(3), [3]),
    (:alike(2, 3), [2, 3]),
    (:either_lying(2, 3), [2, 3]),
    (:if_then(3, 2), [2, 3]),
    (:both_neighbors_right, [1, 4]),
    (:both_neighbors_lying, [1, 4]),
    (:one_neighbor_lying, [1, 4]),
    (:most_others_lying, [1, 2, 3, 4]),
    (:others_right(2), [1, 2, 3, 4]),
  ]
  for (statement, subjects) in cases { expect statement.subjects(0, 5).sorted() == subjects }
}
