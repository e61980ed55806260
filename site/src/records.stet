// The best score on each ring, which the browser remembers.
import json { Json }
import storage
import ./score { Score }
import ./ticket { Ticket }
import ./tour

data Records is Json { by_code: Map<Text, Score> = Map() }

live saved = storage.slot("liars-carousel.records", Records {})

pub live tour_stars = tour.numbers().sum(number => stars(:tour(number)))

pub fn best(ticket: Ticket) -> Score? { copy @saved.value.by_code.get(ticket.code()) }

pub fn stars(ticket: Ticket) -> Int { best(ticket)?.stars else 0 }

pub fn first_unwon_stop() -> tour.Number? {
  tour.numbers().first_where(number => best(:tour(number)) is none)
}

pub fn add(ticket: Ticket, score: Score) {
  code = ticket.code()
  @saved.change(it => it.by_code[code] = score.best_with(it.by_code.get(code) else score))
}
