// One try at a puzzle.
import ./puzzle { Puzzle, played, skips_in }
import ./ring { Beam, Position, Ring }
import ./score { Score, max_stars }
import ./statement { Seat, Truths }

// One visit of the lamp, and what the cards showed just before it.
pub data Turn { from: Position, beam: Beam }

// A hint follows the lamp until the next skip, but it counts against the whole try.
pub type Hint = unasked | showing | spent

pub type Game {
  pub readonly puzzle: Puzzle,
  pub readonly turns: List<Turn>,
  pub readonly position: Position,
  pub readonly hint: Hint,
  // Reviewing a win is free only for as long as that win stands.
  pub readonly is_win_reviewed: Bool = false,
}
  // Nothing but the lamp's visits ever turns a card.
  claim @position == played(@puzzle.ring, @puzzle.start, @turns.map(turn => turn.beam))
  // Each turn remembers the position that it was really made from, and none was made after a win.
  claim every i, turn in @turns {
    turn.from == played(@puzzle.ring, @puzzle.start, @turns[..i].map(earlier => earlier.beam))
      and not @puzzle.ring.is_settled(turn.from.truths)
  }
  // Only a restart forgets a hint, and only asking or a review counts as one. A win's review counts
  // from when that win is taken back.
  claim every method except [restart] { @was_hinted() or not old @was_hinted() }
  claim every method except [restart, ask_for_hint, pay_for_review, play_from] {
    @was_hinted() == (old @was_hinted() or (old @is_win_reviewed and not @is_won()))
  }
  // A win is marked as reviewed only by a review, and stays so until it's gone.
  claim if @is_win_reviewed { @puzzle.ring.is_settled(@position.truths) }
  claim every method except [pay_for_review] {
    @is_win_reviewed == (old @is_win_reviewed and @is_won())
  }

pub fn Game.new(take puzzle: Puzzle) -> Game {
  claim result.puzzle == puzzle and result.turns.is_empty() and not result.was_hinted()

  Game { position: puzzle.start, puzzle, turns: [], hint: :unasked }
}

// The game that these visits make. Gives none if any of them wins it.
pub fn Game.replay(puzzle: Puzzle, beams: [Beam], hint: Hint) -> Game? {
  claim if result is some(game) {
    game.puzzle == puzzle
      and game.turns.map(turn => turn.beam) == beams
      and game.hint == hint
      and not game.is_won()
  }

  claim if result is none {
    any n in 0..=beams.size {
      puzzle.ring.is_settled(played(puzzle.ring, puzzle.start, beams[..n]).truths)
    }
  }

  var game = Game(puzzle)
  for at, beam in beams {
    invariant game.puzzle == puzzle and not game.is_won()
    invariant game.turns.map(turn => turn.beam) == beams[..at]

    game.visit(beam)
    if game.is_won() { return none }
  }

  game.hint = hint
  game
}

// A game's own visits make that same game again, down to what the cards showed at each one.
pub proof fn replays_exactly(game: Game) {
  require not game.is_won()
  claim Game.replay(game.puzzle, game.turns.map(turn => turn.beam), game.hint) == game

  // No earlier part of the game was a win, so the replay gets to the end.
  spec beams = game.turns.map(turn => turn.beam)
  prove every n in 0..=beams.size { beams[..n] == game.turns[..n].map(turn => turn.beam) }

  spec again = Game.replay(game.puzzle, beams, game.hint)
  if again is some(replayed) {
    prove every n in 0..=beams.size { beams[..n] == replayed.turns[..n].map(turn => turn.beam) }
    prove every i, turn in game.turns { replayed.turns[i] == turn }
  }
}

pub fn Game.ring(self) -> read Ring { @puzzle.ring }

pub fn Game.truths(self) -> Truths { @position.truths }

pub fn Game.skips(self) -> Size { @turns.count(turn => turn.beam == :shaded) }

pub fn Game.was_hinted(self) -> Bool { @hint != :unasked }

pub fn Game.is_won(self) -> Bool {
  // A win takes every card agreeing with its statement at once, and nothing else.
  claim result
    == every seat in 0..@ring().size() { @truths().at(seat) == @ring().verdict(seat, @truths()) }

  // No win is free, and none is under par.
  claim if result { @skips() >= @puzzle.par() >= 1 }

  proof puzzle.nothing_beats_par(@puzzle, @turns.map(turn => turn.beam))
  @ring().is_settled(@truths())
}

// Gives none until the game is won.
pub fn Game.score(self) -> Score? {
  claim (result is not none) == @is_won()
  claim if result is some(score) {
    score.skips == @skips()
      and (score.stars == max_stars) == (@skips() == @puzzle.par() and @hint == :unasked)
      and (score.stars == 1) == (@skips() > @puzzle.par() + 2)
  }

  if not @is_won() { return none }
  Score.of(@skips(), @puzzle.par(), was_hinted: @was_hinted())
}

// The lamp stops at a win, so a button that's still held can't add to the score.
pub fn Game.visit(edit self, beam: Beam) {
  claim @puzzle == old @puzzle
  claim if old @is_won() {
    identical(self, old self)
  } else {
    @position == @ring().visit(old @position, beam)
      and @turns == old @turns + [Turn { from: old @position, beam }]
      and @skips() == old @skips() + (if beam == :shaded { 1 } else { 0 })
  }

  if @is_won() { return }
  next = @ring().visit(@position, beam)
  @turns.push(Turn { from: @position, beam })
  @position = next
  if beam == :shaded and @hint == :showing { @hint = :spent }
}

pub fn Game.ask_for_hint(edit self) {
  claim identical(self, Game { ..old self, hint: :showing })

  @hint = :showing
}

// Before a win, a review counts as a hint, though it doesn't put one into words.
pub fn Game.pay_for_review(edit self) {
  claim identical(self, Game { ..old self, hint: @hint, is_win_reviewed: old @is_won() })
  claim if @is_won() { @hint == old @hint } else { @was_hinted() }
  claim (@hint == :showing) == (old @hint == :showing)

  if @is_won() { @is_win_reviewed = true } else if @hint == :unasked { @hint = :spent }
}

pub fn Game.restart(edit self) {
  claim @puzzle == old @puzzle and @turns.is_empty() and @hint == :unasked

  self = Game(@puzzle)
}

// Goes back to when only this many visits had been made.
pub fn Game.rewind(edit self, turn_count: Size) {
  claim @puzzle == old @puzzle
  claim @turns == (old @turns)[..min(turn_count, old @turns.size)]

  // The cards and the skips are just what the remaining visits made them, and any win is gone.
  spec remaining = (old @turns)[..min(turn_count, old @turns.size)].map(turn => turn.beam)
  claim @position == played(@ring(), @puzzle.start, remaining) and @skips() == skips_in(remaining)
  claim if turn_count < old @turns.size { not @is_won() }

  if turn_count >= @turns.size { return }
  @position = @turns[turn_count].from
  @turns.truncate(turn_count)

  // The win is gone, so its review now comes before one.
  if @is_win_reviewed {
    @is_win_reviewed = false
    @pay_for_review()
  }
}

// Goes back to a moment of a review. That counts as a hint even after a win.
pub fn Game.play_from(edit self, moment: Size) {
  claim @puzzle == old @puzzle and @hint == :spent
  claim @turns == (old @turns)[..min(moment, old @turns.size)]

  @rewind(moment)
  @hint = :spent
}

// Goes back to just before the latest skip, if there's been one.
pub fn Game.undo_skip(edit self) {
  claim @puzzle == old @puzzle
  claim if old @skips() == 0 {
    identical(self, old self)
  } else {
    @skips() == old @skips() - 1
      and not @is_won()
      and @turns == (old @turns)[..@turns.size]
      and (old @turns)[@turns.size] == Turn { from: @position, beam: :shaded }
  }

  @rewind(@turns.find_last_where(turn => turn.beam == :shaded) else return)
}

// Nobody earns three stars by reviewing a win, going back any distance, and playing on. This is
// here for its claim, and isn't a proof function only because those can't edit a game.
fn score_after_review(won: Game, moment: Size, beams: [Beam]) -> Score? {
  require won.is_won() and moment < won.turns.size
  claim result?.stars != max_stars

  var game = won
  game.pay_for_review()
  game.rewind(moment)
  for beam in beams {
    // Going back turned the review into a hint, and no visit forgets one.
    invariant game.was_hinted()

    game.visit(beam)
  }

  game.score()
}

// The best score that's still possible.
pub fn Game.best_finish(self) -> Int {
  // There's a way to finish with this score, and `nothing_beats_best_finish` rules out a lower one.
  claim result == @skips() + skips_in(@puzzle.solution(@position))

  // Watching is free until the first skip.
  claim if @skips() == 0 { result == @puzzle.par() }

  prove if @skips() == 0 { @puzzle.chart.at(@position).skips == @puzzle.par() } by {
    puzzle.watching_is_free(@puzzle, @turns.map(turn => turn.beam))
  }

  @skips() + @puzzle.chart.at(@position).skips
}

pub proof fn nothing_beats_best_finish(game: Game, beams: [Beam]) {
  require game.ring().is_settled(played(game.ring(), game.position, beams).truths)
  claim game.skips() + skips_in(beams) >= game.best_finish()

  puzzle.nothing_beats_the_chart(game.puzzle, game.position, beams)
}

// If the lamp has been here since the last skip, it's going in circles. This gives how many laps
// each circle takes.
pub fn Game.circle_laps(self) -> Int? {
  claim if result is some(laps) {
    laps >= 1 and @after_watching(laps * @ring().size()) == @position
  }

  for i, turn in reverse @turns {
    if turn.beam == :shaded { break }
    if turn.from == @position {
      // The visits since then were all lit, and took the lamp a whole number of laps.
      spec beams = @turns.map(made => made.beam)
      proof puzzle.played_splits(@ring(), @puzzle.start, beams, i)
      prove beams[i..] == List.filled(@turns.size - i, Beam.lit)
      prove beams[..i] == @turns[..i].map(earlier => earlier.beam)
      prove @after_watching(@turns.size - i) == @position
      prove (@turns.size - i) % @ring().size() == 0
      return (@turns.size - i) / @ring().size()
    }
  }

  none
}

// The next skip of a perfect game from here, which comes after `wait` lit visits.
pub data Advice { seat: Seat, wait: Size }

// Gives none if the ring will settle without another skip.
pub fn Game.advice(self) -> Advice? {
  claim (result is none) == (@best_finish() == @skips())
  claim if result is none {
    any wait: Size { @ring().is_settled(@after_watching(wait).truths) }
  }

  // The lamp reaches that card after that wait, and skipping it keeps the best finish in reach.
  claim if result is some(advice) {
    then = @after_watching(advice.wait)
    then.lamp == advice.seat
      and 1 + @puzzle.chart.at(@ring().visit(then, :shaded)).skips == @best_finish() - @skips()
  }

  route = @puzzle.solution(@position)
  prove if not route.has(:shaded) {
    route == List.filled(route.size, Beam.lit)
      and @ring().is_settled(@after_watching(route.size).truths)
  }

  wait = try route.find(:shaded)

  // The route begins with that many lit visits and one skip, and it wastes no skip.
  prove route[..wait] == List.filled(wait, Beam.lit)
  prove skips_in(route[..wait]) == 0
  prove skips_in(route[..wait + 1]) == 1
  prove puzzle.wastes_nothing(@puzzle, @position, route[..wait + 1])
  prove played(@ring(), @position, route[..wait + 1])
    == @ring().visit(@after_watching(wait), :shaded)
  Advice { seat: (@position.lamp + wait) % @ring().size(), wait }
}

// Where this many lit visits lead.
pub spec fn Game.after_watching(self, wait: Size) -> Position {
  played(@ring(), @position, List.filled(wait, Beam.lit))
}
