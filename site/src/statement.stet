// What a card can say about the other cards, and when that's so.

pub const max_cards = 8

// A card's place in the ring, counted clockwise from the top.
pub type Seat = Int where 0 <= it < max_cards
pub type RingSize = Int where 3 <= it <= max_cards

// Which cards show true. Each seat has a bit, so that the solver can use this as an index.
pub data Truths { bits: u8 = 0 }

pub fn Truths.of(true_seats: [Seat]) -> Truths {
  var truths = Truths {}
  for seat in true_seats { truths = truths.turned(seat, true) }

  truths
}

pub fn Truths.at(self, seat: Seat) -> Bool { (@bits >> seat) & 1 == 1 }

pub fn Truths.turned(self, seat: Seat, value: Bool) -> Truths {
  claim result.at(seat) == value
  claim every other: Seat { other == seat or result.at(other) == @at(other) }

  bit = u8(1) << seat
  Truths { bits: if value { @bits | bit } else { @bits & ~bit } }
}

pub type Statement =
  | right(Seat)
  | lying(Seat)
  | both_neighbors_right
  | both_neighbors_lying
  | one_neighbor_lying
  | alike(Seat, Seat)
  | either_lying(Seat, Seat)
  | if_then(Seat, Seat)
  | most_others_lying
  | others_right(count: Int)

pub fn seat_before(seat: Seat, size: RingSize) -> Seat {
  if seat == 0 { size - 1 } else { seat - 1 }
}

pub fn seat_after(seat: Seat, size: RingSize) -> Seat {
  if seat + 1 >= size { 0 } else { seat + 1 }
}

// Whether this is so, when the card at `speaker` says it.
pub fn Statement.holds(self, speaker: Seat, size: RingSize, truths: Truths) -> Bool {
  before = truths.at(seat_before(speaker, size))
  after = truths.at(seat_after(speaker, size))
  match self {
    :right(seat) => truths.at(seat)
    :lying(seat) => not truths.at(seat)
    :both_neighbors_right => before and after
    :both_neighbors_lying => not before and not after
    :one_neighbor_lying => before != after
    :alike(first, second) => truths.at(first) == truths.at(second)
    :either_lying(first, second) => not truths.at(first) or not truths.at(second)
    :if_then(first, second) => not truths.at(first) or truths.at(second)
    :most_others_lying => 2 * count_others_right(speaker, size, truths) < size - 1
    :others_right(count) => count_others_right(speaker, size, truths) == count
  }
}

fn count_others_right(speaker: Seat, size: RingSize, truths: Truths) -> Int {
  var count = 0
  for seat in 0..size {
    if seat != speaker and truths.at(seat) { count += 1 }
  }

  count
}

// The cards that this is about.
pub fn Statement.subjects(self, speaker: Seat, size: RingSize) -> List<Seat> {
  match self {
    :right(seat) | :lying(seat) => [seat]
    :alike(first, second) | :either_lying(first, second) | :if_then(first, second) => [
      first,
      second,
    ]
    :both_neighbors_right | :both_neighbors_lying | :one_neighbor_lying => [
      seat_before(speaker, size),
      seat_after(speaker, size),
    ]
    :most_others_lying | :others_right(_) => seats(size).filter(seat => seat != speaker)
  }
}

pub fn seats(size: RingSize) -> List<Seat> { List.filled_by(size, seat => Seat(seat)) }
