// Seat 0 calls seat 1 a liar, and seat 1 backs seat 2, who says that both of them are lying.
const ring = Ring { statements: [:lying(1), :right(2), :both_neighbors_lying] }

test "a lit card takes its statement's value, and a shaded one keeps its own" {
  start = Position { truths: Truths.of([2]) }
  expect ring.visit(start, :lit) == Position { truths: Truths.of([0, 2]), lamp: 1 }
  expect ring.visit(start, :shaded) == Position { truths: Truths.of([2]), lamp: 1 }
}

test "after the last card, the lamp comes back to the first" {
  last = Position { truths: Truths.of([0, 2]), lamp: 2 }
  expect ring.visit(last, :lit) == Position { truths: Truths.of([0]), lamp: 0 }
}

test "a ring is settled only when every card agrees" {
  truths = Truths { bits: u8(each(0..8)) }
  expect ring.is_settled(truths) == (truths == Truths.of([0]))
}
