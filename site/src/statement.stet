// What a card can say about the other cards, and when that's so.

pub const max_cards = 8

// A card's place in the ring, counted clockwise from the top.
pub type Seat = Int where 0 <= it < max_cards
pub type RingSize = Int where 3 <= it <= max_cards

// Which cards show true. Each seat has a bit, so that the solver can use this as an index.
pub data Truths { bits: u8 = 0 }

pub fn Truths.of(true_seats: [Seat]) -> Truths {
  claim every seat: Seat { result.at(seat) == true_seats.has(seat) }

  var truths = Truths {}
  for seat in true_seats { truths = truths.turned(seat, true) }

  truths
}

pub fn Truths.at(self, seat: Seat) -> Bool { (@bits >> seat) & 1 == 1 }

pub fn Truths.turned(self, seat: Seat, value: Bool) -> Truths {
  claim result.at(seat) == value
  claim every other: Seat { other == seat or result.at(other) == @at(other) }

  bit = u8(1) << seat
  Truths { bits: if value { @bits | bit } else { @bits & ~bit } }
}

pub type Statement =
  | right(Seat)
  | lying(Seat)
  | both_neighbors_right
  | both_neighbors_lying
  | one_neighbor_lying
  | alike(Seat, Seat)
  | either_lying(Seat, Seat)
  | if_then(Seat, Seat)
  | most_others_lying
  | others_right(count: Int)

pub fn seat_before(seat: Seat, size: RingSize) -> Seat {
  claim if seat < size { result == (seat + size - 1) % size }

  if seat == 0 { size - 1 } else { seat - 1 }
}

pub fn seat_after(seat: Seat, size: RingSize) -> Seat {
  claim if seat < size { result == (seat + 1) % size }

  if seat + 1 >= size { 0 } else { seat + 1 }
}

// What each statement means, written as a reader of the card would count it. It's kept apart from
// `Statement.holds`, so that one slip can't change both.
pub spec fn is_so(statement: Statement, speaker: Seat, size: RingSize, truths: Truths) -> Bool {
  neighbors = [(speaker + size - 1) % size, (speaker + 1) % size]
  neighbors_lying = neighbors.count(seat => not truths.at(seat))
  others_right = count_others(speaker, size, truths, true)
  others_lying = count_others(speaker, size, truths, false)
  match statement {
    :right(seat) => truths.at(seat)
    :lying(seat) => not truths.at(seat)
    :both_neighbors_right => neighbors_lying == 0
    :both_neighbors_lying => neighbors_lying == 2
    :one_neighbor_lying => neighbors_lying == 1
    :alike(first, second) => [first, second].count(seat => truths.at(seat)) != 1
    :either_lying(first, second) => [first, second].any(seat => not truths.at(seat))
    :if_then(first, second) => if truths.at(first) { truths.at(second) } else { true }
    :most_others_lying => others_lying > others_right
    :others_right(count) => others_right == count
  }
}

// How many of the first `size` cards show this value, leaving out the speaker.
pub spec fn count_others(speaker: Seat, size: Int, truths: Truths, value: Bool) -> Int {
  require 0 <= size <= max_cards

  if size == 0 { return 0 }
  last = size - 1
  count_others(speaker, last, truths, value) + Int(last != speaker and truths.at(last) == value)
}

// Whether this is so, when the card at `speaker` says it.
pub fn Statement.holds(self, speaker: Seat, size: RingSize, truths: Truths) -> Bool {
  claim never panics
  claim if speaker < size { result == is_so(self, speaker, size, truths) }

  before = truths.at(seat_before(speaker, size))
  after = truths.at(seat_after(speaker, size))
  match self {
    :right(seat) => truths.at(seat)
    :lying(seat) => not truths.at(seat)
    :both_neighbors_right => before and after
    :both_neighbors_lying => not before and not after
    :one_neighbor_lying => before != after
    :alike(first, second) => truths.at(first) == truths.at(second)
    :either_lying(first, second) => not truths.at(first) or not truths.at(second)
    :if_then(first, second) => not truths.at(first) or truths.at(second)
    :most_others_lying => 2 * count_others_right(speaker, size, truths) < size - 1
    :others_right(count) => count_others_right(speaker, size, truths) == count
  }
}

fn count_others_right(speaker: Seat, size: RingSize, truths: Truths) -> Int {
  claim result == count_others(speaker, size, truths, true)
  claim if speaker < size {
    size - 1 - result == count_others(speaker, size, truths, false)
  }

  var count = 0
  for seat in 0..size {
    invariant count + count_others(speaker, seat, truths, false) == seat - Int(speaker < seat)

    if seat != speaker and truths.at(seat) { count += 1 }
  }

  count
}

// The cards that this is about.
pub fn Statement.subjects(self, speaker: Seat, size: RingSize) -> List<Seat> {
  match self {
    :right(seat) | :lying(seat) => [seat]
    :alike(first, second) | :either_lying(first, second) | :if_then(first, second) => [
      first,
      second,
    ]
    :both_neighbors_right | :both_neighbors_lying | :one_neighbor_lying => [
      seat_before(speaker, size),
      seat_after(speaker, size),
    ]
    :most_others_lying | :others_right(_) => seats(size).filter(seat => seat != speaker)
  }
}

// A card's truth value depends on the cards that it speaks of, and on no others.
pub proof fn only_subjects_matter(
  statement: Statement,
  speaker: Seat,
  size: RingSize,
  one: Truths,
  other: Truths,
) {
  require every seat in statement.subjects(speaker, size) { one.at(seat) == other.at(seat) }
  claim statement.holds(speaker, size, one) == statement.holds(speaker, size, other)

  if statement is :most_others_lying | :others_right(_) {
    prove every seat in 0..size { seat == speaker or one.at(seat) == other.at(seat) }
  }
}

pub fn seats(size: RingSize) -> List<Seat> { List.filled_by(size, seat => Seat(seat)) }
