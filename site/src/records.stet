// The best score on each ring, which the browser remembers.
import json { Json }
import storage
import widgets/toasts
import ./score { Score }
import ./ticket { Ticket }
import ./tour

const key = "liars-carousel.records"

data Records is Json { by_code: Map<Text, Score> = Map() }

fn Records.add(edit self, code: Str, score: Score) {
  // However a ring is won again, no ring loses its record or has it made worse.
  claim every ring, was in old @by_code {
    @by_code.get(ring) is some(now) and now.skips <= was.skips and now.stars >= was.stars
  }

  claim @by_code.get(code) is some(best) and best.skips <= score.skips and best.stars >= score.stars

  @by_code[code] = score.best_with(@by_code.get(code) else score)
}

// Every score in the text that can be read. Damage may have left the whole of it no longer JSON, so
// each pair of braces that follows a ring's code is also tried by itself.
fn read_scores(text: Str) -> Records {
  var found = json.try_decode<Records>(text) else Records {}
  var open_braces = List<Size>()
  for at, byte in text.bytes {
    if byte == '{' { open_braces.push(at) }
    if byte == '}' and open_braces.pop() is some(start) {
      code = code_at_end(text[..start]) else continue

      // No score holds another, and trying each pair around this one could take minutes.
      open_braces.clear()
      found.add(code, json.try_decode<Score>(text[start..at + 1]) else continue)
    }
  }

  found
}

// Reads the code from text that ends as in `"tour-6":`.
fn code_at_end(text: Str) -> Text? {
  name = try (try text.trim().strip_suffix(":")).trim().strip_suffix("\"")
  (try Ticket.parse(try name.cut_last('"').1)).code()
}

// A hidden tab leaves the telling to one that's being looked at.
live saved = storage.slot(
  key,
  Records {},
  from_text: text => some(read_scores(text)),
  on.outside_change: if Window.is_visible() { drop_damaged() },
)

// Damaged text that the player has been told of, and that there was no room to replace.
var unmended: Text? = none

task drop_damaged_on_arrival { drop_damaged() }

// Saving the scores that can be read leaves nothing to be told again.
fn drop_damaged() {
  text = Storage.get(:local, key) else return
  readable = read_scores(text)
  if json.try_decode<Records>(text) == readable or @unmended == text { return }

  // The slot has this value already, and so wouldn't save it.
  if not Storage.set(:local, key, json.encode(readable)) { @unmended = text }
  notice = if readable.by_code.is_empty() {
    "Your saved scores were damaged and none could be read, so you’re starting with none."
  } else {
    "Some of your saved scores were damaged, so they’ve been dropped. The rest are safe."
  }

  toasts.show(notice, kind: :warning, duration: 10s)
}

pub live tour_stars = tour.numbers().sum(number => stars(:tour(number)))

pub fn best(ticket: Ticket) -> Score? { copy @saved.value.by_code.get(ticket.code()) }

pub fn stars(ticket: Ticket) -> Int { best(ticket)?.stars else 0 }

pub fn first_unwon_stop() -> tour.Number? {
  tour.numbers().first_where(number => best(:tour(number)) is none)
}

pub fn add(ticket: Ticket, score: Score) {
  drop_damaged()
  code = ticket.code()
  @saved.change(it => it.add(code, score))
}
