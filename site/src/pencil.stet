// The player's guesses at how the ring ends. They have no effect on the game.
import json { Json }
import ./ring { Ring }
import ./statement { Seat, Truths }

pub type Pencil { guesses: Map<Seat, Bool> }
pub Pencil is Json

pub fn Pencil.new() -> Pencil { Pencil { guesses: Map() } }

pub fn Pencil.guess(self, seat: Seat) -> Bool? { copy @guesses.get(seat) }

pub fn Pencil.is_empty(self) -> Bool {
  claim result == every seat: Seat { @guess(seat) is none }

  @guesses.is_empty()
}

// Whether every guess is about a card that this ring has.
pub fn Pencil.is_for(self, ring: Ring) -> Bool {
  claim result == every seat: Seat { @guess(seat) is none or seat < ring.size() }

  @guesses.all((seat, _) => seat < ring.size())
}

// A guess goes from true to false, and is then rubbed out.
pub fn Pencil.cycle(edit self, seat: Seat) {
  match @guess(seat) {
    none => @guesses[seat] = true
    some(true) => @guesses[seat] = false
    some(false) => _ = @guesses.swap_remove(seat)
  }
}

// Whether this card would disagree, however the cards that have no guess were turned.
pub fn Pencil.clashes(self, ring: Ring, seat: Seat) -> Bool {
  // Guesses that are all right are never told that they won't fit.
  claim every ending in ring.settled_patterns() {
    if every guessed, value in @guesses { ending.at(guessed) == value } { not result }
  }

  @guesses.has(seat)
    and not ring.patterns().any(truths => @allows(truths) and ring.agrees(seat, truths))
}

fn Pencil.allows(self, truths: Truths) -> Bool {
  @guesses.all((seat, value) => truths.at(seat) == value)
}
