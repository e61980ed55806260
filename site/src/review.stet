// Going over a game. A review has its own copy, and never hands a move back to the player's.
import ./game { Game }
import ./puzzle { played, skips_in }
import ./ring { Beam }
import ./slips { Slip }

pub type Review {
  pub readonly game: Game,
  pub readonly slips: List<Slip>,
  // How many of the player's visits have been made at the moment that's shown.
  pub readonly moment: Size,
  // While the best way from that moment is followed, this is how many of its visits have been made.
  pub readonly best_way_steps: Size?,
}
  claim @moment <= @game.turns.size
  claim if @best_way_steps is some(steps) { steps <= way_from(@game, @moment).size }
  // What's said to be lost is exactly the best finish less par.
  claim @slips.sum(slip => slip.cost) == @game.best_finish() - @game.puzzle.par()
  // There's no review of a try that's still to be won and could yet earn three stars, nor of a win
  // that could be taken back as if it hadn't been seen.
  claim if @game.is_won() { @game.is_win_reviewed } else { @game.was_hinted() }
  // Looking changes neither the game nor its slips.
  claim every method { @game == old @game and @slips == old @slips }

// This is the only way to get a review, so none is had without paying for it.
pub fn Review.open(edit game: Game) -> Review {
  claim result.game == game and identical(game.turns, old game.turns)
  claim game.score() == old game.score()
  claim result.slips == slips.find(game) and not result.is_on_best_way()
  claim result.moment == (result.slips.first()?.moment else 0)

  game.pay_for_review()
  found = slips.find(game)
  Review { game, moment: found.first()?.moment else 0, slips: found, best_way_steps: none }
}

pub fn Review.lost(self) -> Int { @slips.sum(slip => slip.cost) }

pub fn Review.is_on_best_way(self) -> Bool { @best_way_steps is not none }

fn way_from(game: Game, moment: Size) -> List<Beam> {
  game.puzzle.solution(game.turns.get(moment)?.from else game.position)
}

pub fn Review.best_way(self) -> List<Beam> {
  // After the player's visits so far, it settles the ring in just this moment's best finish.
  spec so_far = @game.turns[..@moment].map(turn => turn.beam)
  spec then = played(@game.ring(), @game.puzzle.start, so_far)
  claim @game.ring().is_settled(played(@game.ring(), then, result).truths)
  claim skips_in(so_far) + skips_in(result) == slips.finish_at(@game, @moment)
  claim result == @game.puzzle.solution(then)

  way_from(@game, @moment)
}

// The best way's next visit, while it's being followed.
pub fn Review.next_best_beam(self) -> Beam? { copy @best_way().get(try @best_way_steps) }

// The game as it stood at this moment, and then as much of the best way as has been followed.
pub fn Review.shown(self) -> Game {
  claim result.puzzle == @game.puzzle
  claim if not @is_on_best_way() { result.turns == @game.turns[..@moment] }
  claim if @best_way_steps == @best_way().size {
    result.is_won() and result.skips() == slips.finish_at(@game, @moment)
  }

  var shown = @game
  shown.rewind(@moment)
  if @best_way_steps is some(steps) { follow_solution(edit shown, steps) }
  shown
}

fn follow_solution(edit game: Game, steps: Size) {
  require steps <= game.puzzle.solution(game.position).size
  claim game.puzzle == old game.puzzle
  claim if steps == old game.puzzle.solution(game.position).size {
    game.is_won() and game.skips() == old game.best_finish()
  }

  way = game.puzzle.solution(game.position)
  spec before = game
  for at in 0..steps {
    invariant game.position == played(before.ring(), before.position, way[..at])
    invariant game.skips() == before.skips() + skips_in(way[..at])

    game.visit(way[at])
  }
}

// The slip that's just about to be made, if there is one. The best way makes none.
pub fn Review.coming_slip(self) -> Slip? {
  if @is_on_best_way() { return none }
  @slips.first_where(slip => slip.moment == @moment)
}

// The slips from this visit on that have been made by the moment shown, or are just about to be.
pub fn Review.slips_in_sight(self, first: Int) -> List<Slip> {
  end = if @is_on_best_way() { @moment } else { @moment + 1 }
  @slips.filter(slip => first <= slip.moment < end)
}

pub fn Review.previous_slip(self) -> Slip? { @slips.last_where(slip => slip.moment < @moment) }

pub fn Review.next_slip(self) -> Slip? { @slips.first_where(slip => slip.moment > @moment) }

pub fn Review.go_to(edit self, moment: Size) {
  require moment <= @game.turns.size

  @best_way_steps = none
  @moment = moment
}

// There's nothing to show or to play from a won game's last moment.
pub fn Review.is_at_win(self) -> Bool { @moment == @game.turns.size and @game.is_won() }

pub fn Review.can_play_from_here(self) -> Bool { not @is_on_best_way() and not @is_at_win() }

// How many visits Play from here would drop from a game that's still to be won.
pub fn Review.visits_at_stake(self) -> Size {
  if @game.is_won() { 0 } else { @game.turns.size - @moment }
}

pub fn Review.toggle_best_way(edit self) {
  claim @moment == old @moment and @is_on_best_way() != old @is_on_best_way()

  @best_way_steps = if @is_on_best_way() { none } else { 0 }
}

pub fn Review.can_step_back(self) -> Bool { (@best_way_steps else @moment) > 0 }

pub fn Review.can_step_forward(self) -> Bool {
  if @is_on_best_way() { @next_best_beam() is not none } else { @moment < @game.turns.size }
}

pub fn Review.step_back(edit self) {
  claim if old @is_on_best_way() { @is_on_best_way() and @moment == old @moment }

  if not @can_step_back() { return }
  if @best_way_steps is some(steps) { @best_way_steps = steps - 1 } else { @moment -= 1 }
}

pub fn Review.step_forward(edit self) {
  claim if old @is_on_best_way() { @is_on_best_way() and @moment == old @moment }

  if not @can_step_forward() { return }
  if @best_way_steps is some(steps) { @best_way_steps = steps + 1 } else { @moment += 1 }
}
