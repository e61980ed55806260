// The best score on each ring, and how those are read from text that may be damaged.
import json { Json }
import ./score { Score }
import ./ticket { Ticket }

pub data Records is Json { by_code: Map<Text, Score> = Map() }

pub fn Records.add(edit self, code: Str, score: Score) {
  // However a ring is won again, no ring loses its record or has it made worse.
  claim every ring, was in old @by_code {
    @by_code.get(ring) is some(now) and now.skips <= was.skips and now.stars >= was.stars
  }

  claim @by_code.get(code) is some(best) and best.skips <= score.skips and best.stars >= score.stars

  @by_code[code] = score.best_with(@by_code.get(code) else score)
}

// `records` has every score that could be read.
pub data Reading { records: Records, is_damaged: Bool }

// Text that decodes may still be damaged, as when a misspelled "by_code" hides all the scores. So
// it's sound only if a search finds nothing to add to what was decoded.
pub fn read(text: Str) -> Reading {
  decoded = json.try_decode<Records>(text)
  var records = decoded else Records {}
  add_loose_scores(edit records, text)
  Reading { is_damaged: decoded != records, records }
}

// Tries each pair of braces that follows a ring's code by itself, so the text needn't be JSON.
fn add_loose_scores(edit records: Records, text: Str) {
  var open_braces = List<Size>()
  for at, byte in text.bytes {
    if byte == '{' { open_braces.push(at) }
    if byte == '}' and open_braces.pop() is some(start) {
      code = code_at_end(text[..start]) else continue

      // No score holds another, and trying each pair around this one could take minutes.
      open_braces.clear()
      records.add(code, json.try_decode<Score>(text[start..at + 1]) else continue)
    }
  }
}

// Reads the code from text that ends as in `"tour-6":`.
fn code_at_end(text: Str) -> Text? {
  name = try (try text.trim().strip_suffix(":")).trim().strip_suffix("\"")
  (try Ticket.parse(try name.cut_last('"').1)).code()
}
