// A ticket names a ring. Its code goes in the address, and is the key of the ring's record.
import time { Date }
import ./dealer { Level }
import ./puzzle { Puzzle }
import ./tour

pub const seed_count = 1_000_000

pub type Seed = Int where 0 <= it < seed_count

pub type Ticket = tour(number: tour.Number) | daily(day: Date) | dealt(level: Level, seed: Seed)

pub fn Ticket.code(self) -> Text {
  match self {
    :tour(number) => "tour-{number}"
    :daily(day) => "day-{day}"
    :dealt(level, seed) => "{level.name}-{seed}"
  }
}

pub fn Ticket.parse(code: Str) -> Ticket? {
  (kind, some(rest)) = code.cut('-') else return none
  match kind {
    "tour" => :tour(try tour.Number.of(try rest.to_int()))
    "day" => :daily(try Date.parse(rest))
    else => :dealt(try Level.from_name(kind), try Seed.of(try rest.to_int()))
  }
}

// A link leads back to its own ring, and so no two rings share a record.
pub proof fn code_reads_back(ticket: Ticket) { claim Ticket.parse(ticket.code()) == ticket }

pub fn Ticket.puzzle(self) -> Puzzle {
  match self {
    :tour(number) => tour.stop(number).puzzle()
    :daily(day) => dealer.deal(:hard, seed_count + day.day_number())
    :dealt(level, seed) => dealer.deal(level, seed)
  }
}

// The small line above the title.
pub fn Ticket.series(self) -> Text {
  match self {
    :tour(number) => "Ring {number} of {tour.length}"
    :daily(day) => "{day}"
    :dealt(_, seed) => "No. {seed}"
  }
}

pub fn Ticket.title(self) -> Text {
  match self {
    :tour(number) => tour.stop(number).title
    :daily(_) => "The Ring of the Day"
    :dealt(level, _) => "{level.label} Deal"
  }
}

pub fn Ticket.tip(self) -> Text {
  match self {
    :tour(number) => tour.stop(number).tip
    else => "Just one pattern satisfies every card, and watching is free until your first skip."
  }
}
