// One try at a puzzle.
import ./puzzle { Puzzle, played, skips_in }
import ./ring { Beam, Position, Ring }
import ./statement { Seat, Truths }

// One visit of the lamp, and what the cards showed just before it.
pub data Turn { from: Position, beam: Beam }

pub type Game {
  pub readonly puzzle: Puzzle,
  pub readonly turns: List<Turn>,
  pub readonly position: Position,
}
  // Nothing but the lamp's visits ever turns a card.
  claim @position == played(@puzzle.ring, @puzzle.start, @turns.map(turn => turn.beam))

pub fn Game.new(take puzzle: Puzzle) -> Game {
  claim result.puzzle == puzzle and result.turns.is_empty()

  Game { position: puzzle.start, puzzle, turns: [] }
}

pub fn Game.ring(self) -> read Ring { @puzzle.ring }

pub fn Game.truths(self) -> Truths { @position.truths }

pub fn Game.skips(self) -> Size { @turns.count(turn => turn.beam == :shaded) }

pub fn Game.is_won(self) -> Bool {
  // A win takes every card agreeing with its statement at once, and nothing else.
  claim result
    == every seat in 0..@ring().size() { @truths().at(seat) == @ring().verdict(seat, @truths()) }

  // No win is free, and none is under par.
  claim if result { @skips() >= @puzzle.par() >= 1 }

  proof puzzle.nothing_beats_par(@puzzle, @turns.map(turn => turn.beam))
  @ring().is_settled(@truths())
}

// The lamp stops at a win, so a button that's still held can't add to the score.
pub fn Game.visit(edit self, beam: Beam) {
  claim @puzzle == old @puzzle
  claim if old @is_won() {
    identical(self, old self)
  } else {
    @position == @ring().visit(old @position, beam)
      and @turns == old @turns + [Turn { from: old @position, beam }]
      and @skips() == old @skips() + (if beam == :shaded { 1 } else { 0 })
  }

  if @is_won() { return }
  next = @ring().visit(@position, beam)
  @turns.push(Turn { from: @position, beam })
  @position = next
}

// Goes back to when only this many visits had been made.
pub fn Game.rewind(edit self, turn_count: Size) {
  var replay = Game(@puzzle)
  for turn in @turns[..min(turn_count, @turns.size)] { replay.visit(turn.beam) }

  self = replay
}

// Goes back to just before the latest skip, if there's been one.
pub fn Game.undo_skip(edit self) {
  @rewind(@turns.find_last_where(turn => turn.beam == :shaded) else return)
}

// The best score that's still possible.
pub fn Game.best_finish(self) -> Int { @skips() + @puzzle.chart.at(@position).skips }

// If the lamp has been here since the last skip, it's going in circles. This gives how many laps
// each circle takes.
pub fn Game.circle_laps(self) -> Int? {
  for i, turn in reverse @turns {
    if turn.beam == :shaded { break }
    if turn.from == @position { return (@turns.size - i) / @ring().size() }
  }

  none
}

// The next skip of a perfect game from here, which comes after `wait` lit visits.
pub data Advice { seat: Seat, wait: Int }

// Gives none if the ring will settle without another skip.
pub fn Game.advice(self) -> Advice? {
  wait = try @puzzle.solution(@position).find(:shaded)
  Advice { seat: (@position.lamp + wait) % @ring().size(), wait }
}
