// The best score on each ring, which the browser remembers.
//
// The slot reads the scores whenever their text changes, and passes over any damage in silence.
// They're rewritten at a win, and by `mend_and_tell`, which is all that tells of damage. That runs
// at each moment when damaged text can first be met: on arrival, after an outside change, and just
// before a win is saved.
import storage
import ./score { Score }
import ./score_repair { mend_and_tell }
import ./scorebook { Records }
import ./ticket { Ticket }
import ./tour

const key = "liars-carousel.records"

// A hidden tab leaves the telling to one that's being looked at.
live saved = storage.slot(
  key,
  Records {},
  from_text: text => some(scorebook.read(text).records),
  on.outside_change: if Window.is_visible() { mend_and_tell(key) },
)

task mend_on_arrival { mend_and_tell(key) }

pub fn add(ticket: Ticket, score: Score) {
  // This tab may have missed some damage, and saving would then wipe it out with nobody told.
  mend_and_tell(key)
  code = ticket.code()
  @saved.change(it => it.add(code, score))
}

pub live tour_stars = tour.numbers().sum(number => stars(:tour(number)))

pub fn best(ticket: Ticket) -> Score? { copy @saved.value.by_code.get(ticket.code()) }

pub fn stars(ticket: Ticket) -> Int { best(ticket)?.stars else 0 }

pub fn first_unwon_stop() -> tour.Number? {
  tour.numbers().first_where(number => best(:tour(number)) is none)
}
