// The best score on each ring, which the browser remembers.
import json { Json }
import storage
import ./score { Score }
import ./ticket { Ticket }
import ./tour

data Records is Json { by_code: Map<Text, Score> = Map() }

fn Records.add(edit self, code: Str, score: Score) {
  // However a ring is won again, no ring loses its record or has it made worse.
  claim every ring, was in old @by_code {
    @by_code.get(ring) is some(now) and now.skips <= was.skips and now.stars >= was.stars
  }

  claim @by_code.get(code) is some(best) and best.skips <= score.skips and best.stars >= score.stars

  @by_code[code] = score.best_with(@by_code.get(code) else score)
}

live saved = storage.slot("liars-carousel.records", Records {})

pub live tour_stars = tour.numbers().sum(number => stars(:tour(number)))

pub fn best(ticket: Ticket) -> Score? { copy @saved.value.by_code.get(ticket.code()) }

pub fn stars(ticket: Ticket) -> Int { best(ticket)?.stars else 0 }

pub fn first_unwon_stop() -> tour.Number? {
  tour.numbers().first_where(number => best(:tour(number)) is none)
}

pub fn add(ticket: Ticket, score: Score) {
  code = ticket.code()
  @saved.change(it => it.add(code, score))
}
