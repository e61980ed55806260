// Invents new rings. A seed always gives the same one, so a link can name it.
import random { Rng }
import ./chart
import ./puzzle { Puzzle }
import ./ring { Position, Ring }
import ./statement { RingSize, Seat, Statement, seats }

pub table Level | label: Str | size: RingSize | par: Int {
  easy          | "Easy"     | 4              | 2
  medium        | "Medium"   | 6              | 2
  hard          | "Hard"     | 7              | 3
  fiendish      | "Fiendish" | 8              | 4
}

// A longer circle than this is tedious to sit through.
const max_circle_laps = 4

const rewrites_per_draft = 120

pub fn deal(level: Level, seed: Int) -> Puzzle {
  claim result.par() == level.par and result.ring.size() == level.size

  var rng = random.stream(seed, Int(level))
  loop {
    draft = improve(first_draft(level.size, edit rng), level.par, edit rng)
    puzzle = Puzzle.of(draft.ring, draft.start) else continue
    if puzzle.par() == level.par { return puzzle }
  }
}

// A ring with its best start. The par is 0 if it has none that's any good.
data Draft { ring: Ring, start: Position = Position { truths: statement.Truths {} }, par: Int = 0 }

fn first_draft(size: RingSize, edit rng: Rng) -> Draft {
  claim result.ring.size() == size

  var statements = List<Statement>()
  for seat in seats(size) {
    statements.push(new_statement(seat, size, statements, edit rng))
  }

  Draft { ring: Ring { statements } }
}

// A hard ring is about one in a thousand, so this climbs toward one by rewriting a card at a time.
fn improve(take first: Draft, par: Int, edit rng: Rng) -> Draft {
  claim result.ring.size() == old first.ring.size()

  var best = first
  size = best.ring.size()
  for _ in 0..rewrites_per_draft {
    if best.par == par { break }
    seat = rng.below(size)
    var statements = best.ring.statements
    statements[seat] = new_statement(seat, size, best.ring.statements, edit rng)
    rewrite = rate(Ring { statements }, par)
    if rewrite.par >= best.par { best = rewrite }
  }

  best
}

// Finds the start that comes nearest to this par without going over.
fn rate(take ring: Ring, par: Int) -> Draft {
  claim result.ring == old ring

  if ring.settled_patterns().size != 1 { return Draft { ring } }
  starts = ring.patterns().map(truths => Position { truths }).filter(it => is_on_circle(ring, it))
  if starts.is_empty() { return Draft { ring } }

  found = chart.survey(ring) else return Draft { ring }
  start = starts.filter(it => found.at(it).skips <= par).max_by(it => found.at(it).skips)
    else return Draft { ring }
  Draft { ring, start, par: found.at(start).skips }
}

// A start that the argument keeps coming back to can be watched for as long as anyone likes.
fn is_on_circle(ring: Ring, start: Position) -> Bool {
  var position = start
  for lap in 0..max_circle_laps {
    for _ in 0..ring.size() { position = ring.visit(position, :lit) }

    // Only a settled ring is the same after a single lap.
    if position == start { return lap > 0 }
  }

  false
}

// Gives a statement about cards other than the speaker, in words that aren't taken.
fn new_statement(speaker: Seat, size: RingSize, taken: [Statement], edit rng: Rng) -> Statement {
  others = rng.sample(seats(size).filter(seat => seat != speaker), 2)
  (first, second) = (others[0], others[1])
  choices: List<Statement> = [
    :right(first),
    :lying(first),
    :lying(second),
    :both_neighbors_right,
    :both_neighbors_lying,
    :one_neighbor_lying,
    :alike(min(first, second), max(first, second)),
    :either_lying(min(first, second), max(first, second)),
    :if_then(first, second),
    :most_others_lying,
    :others_right(1 + rng.below(min(3, size - 2))),
  ]
  rng.choice(choices.filter(choice => not taken.has(choice)))
    else panic("there are more choices than cards")
}
