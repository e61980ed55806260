import ./samples { trio }

test "a lit card takes its statement's value, and a shaded one keeps its own" {
  start = Position { truths: Truths.of([2]) }
  expect trio.visit(start, :lit) == Position { truths: Truths.of([0, 2]), lamp: 1 }
  expect trio.visit(start, :shaded) == Position { truths: Truths.of([2]), lamp: 1 }
}

test "after the last card, the lamp comes back to the first" {
  last = Position { truths: Truths.of([0, 2]), lamp: 2 }
  expect trio.visit(last, :lit) == Position { truths: Truths.of([0]), lamp: 0 }
}

test "a ring is settled only when every card agrees" {
  truths = Truths { bits: u8(each(0..8)) }
  expect trio.is_settled(truths) == (truths == Truths.of([0]))
}
