// A ring of cards, and what the lamp does to it.
import ./statement { RingSize, Seat, Statement, Truths, is_so, max_cards, seat_after }

// How the lamp is when it reaches a card.
pub type Beam = lit | shaded

// What the cards show, and the seat that the lamp will reach next.
pub data Position { truths: Truths, lamp: Seat = 0 }

pub data Ring { statements: List<Statement> } where 3 <= @statements.size <= max_cards

pub fn Ring.size(self) -> RingSize { @statements.size }

pub fn Ring.seats(self) -> List<Seat> { statement.seats(@size()) }

pub fn Ring.subjects(self, seat: Seat) -> List<Seat> { @statements[seat].subjects(seat, @size()) }

// Whether every card speaks only of other cards, and only of ones that this ring has.
pub fn Ring.is_well_formed(self) -> Bool {
  @seats().all(seat => @subjects(seat).all(subject => subject != seat and subject < @size()))
}

// The number of ways that the cards can be turned.
pub fn Ring.pattern_count(self) -> Int { 1 << @size() }

pub fn Ring.patterns(self) -> List<Truths> {
  claim every truths: Truths { result.has(truths) == (truths.bits < @pattern_count()) }

  all = List.filled_by(@pattern_count(), bits => Truths { bits: u8(bits) })
  prove every truths: Truths {
    if truths.bits < all.size { all[truths.bits] == truths }
  }

  all
}

pub fn Ring.contains(self, position: Position) -> Bool {
  position.lamp < @size() and position.truths.bits < @pattern_count()
}

// The truth value of a card's statement, whatever the card itself shows.
pub fn Ring.verdict(self, seat: Seat, truths: Truths) -> Bool {
  claim result == is_so(@statements[seat], seat, @statements.size, truths)

  @statements[seat].holds(seat, @size(), truths)
}

pub fn Ring.agrees(self, seat: Seat, truths: Truths) -> Bool {
  truths.at(seat) == @verdict(seat, truths)
}

pub fn Ring.agreeing_count(self, truths: Truths) -> Int {
  // The tally at the hub is full exactly when the ring is settled.
  claim (result == @size()) == @is_settled(truths)

  @seats().count(seat => @agrees(seat, truths))
}

pub fn Ring.is_settled(self, truths: Truths) -> Bool {
  claim never panics
  claim result == every seat in 0..@size() { truths.at(seat) == @verdict(seat, truths) }

  for seat in 0..@size() {
    if not @agrees(seat, truths) { return false }
  }

  true
}

pub fn Ring.settled_patterns(self) -> List<Truths> {
  claim every truths: Truths {
    result.has(truths) == (truths.bits < @pattern_count() and @is_settled(truths))
  }

  @patterns().filter(truths => @is_settled(truths))
}

// The position after the lamp has reached one more card.
pub fn Ring.visit(self, position: Position, beam: Beam) -> Position {
  require @contains(position)
  spec seat = position.lamp

  // A lit card takes the truth value of its statement, and no other card changes.
  claim if beam == :lit { result.truths.at(seat) == @verdict(seat, position.truths) }
  claim every other: Seat {
    other == seat or result.truths.at(other) == position.truths.at(other)
  }

  // A shaded card never changes.
  claim if beam == :shaded { result.truths == position.truths }

  // The lamp goes to each card in turn.
  claim result.lamp == (seat + 1) % @size() and @contains(result)

  // No visit can spoil a settled ring.
  claim if @is_settled(position.truths) { result.truths == position.truths }

  Position { truths, lamp } = position
  Position {
    truths: match beam {
      :lit => truths.turned(lamp, @verdict(lamp, truths))
      :shaded => truths
    },
    lamp: seat_after(lamp, @size()),
  }
}
