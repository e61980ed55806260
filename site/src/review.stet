// Going over a game. A review has its own copy, and never hands a move back to the player's.
import ./game { Game }
import ./ring { Beam, Position }
import ./slips { Slip }

pub type Review {
  pub readonly game: Game,
  pub readonly slips: List<Slip>,
  // How many of the player's visits have been made at the moment that's shown.
  pub readonly moment: Size,
  // While the best way from that moment is followed, this is how many of its visits have been made.
  pub readonly best_way_steps: Size?,
}
  claim @moment <= @game.turns.size

// This is the only way to get a review, so none is had without paying for it.
pub fn Review.open(edit game: Game) -> Review {
  game.pay_for_review()
  found = slips.find(game)
  Review { game, moment: found.first()?.moment else 0, slips: found, best_way_steps: none }
}

pub fn Review.lost(self) -> Int { @slips.sum(slip => slip.cost) }

pub fn Review.is_on_best_way(self) -> Bool { @best_way_steps is not none }

// Where the player's visits had left the ring at this moment.
fn Review.position(self) -> Position { @game.turns.get(@moment)?.from else @game.position }

pub fn Review.best_way(self) -> List<Beam> { @game.puzzle.solution(@position()) }

// The best way's next visit, while it's being followed.
pub fn Review.next_best_beam(self) -> Beam? { copy @best_way().get(try @best_way_steps) }

// The game as it stood at this moment, and then as much of the best way as has been followed.
pub fn Review.shown(self) -> Game {
  var shown = @game
  shown.rewind(@moment)
  if @best_way_steps is some(steps) {
    for beam in @best_way()[..steps] { shown.visit(beam) }
  }

  shown
}

// The slip that's just about to be made, if there is one. The best way makes none.
pub fn Review.coming_slip(self) -> Slip? {
  if @is_on_best_way() { return none }
  @slips.first_where(slip => slip.moment == @moment)
}

// The slips from this visit on that have been made by the moment shown, or are just about to be.
pub fn Review.slips_in_sight(self, first: Int) -> List<Slip> {
  end = if @is_on_best_way() { @moment } else { @moment + 1 }
  @slips.filter(slip => first <= slip.moment < end)
}

pub fn Review.previous_slip(self) -> Slip? { @slips.last_where(slip => slip.moment < @moment) }

pub fn Review.next_slip(self) -> Slip? { @slips.first_where(slip => slip.moment > @moment) }

pub fn Review.go_to(edit self, moment: Size) {
  require moment <= @game.turns.size

  @best_way_steps = none
  @moment = moment
}

// There's nothing to show or to play from a won game's last moment.
pub fn Review.is_at_win(self) -> Bool { @moment == @game.turns.size and @game.is_won() }

pub fn Review.can_play_from_here(self) -> Bool { not @is_on_best_way() and not @is_at_win() }

pub fn Review.toggle_best_way(edit self) {
  @best_way_steps = if @is_on_best_way() { none } else { 0 }
}

pub fn Review.can_step_back(self) -> Bool { (@best_way_steps else @moment) > 0 }

pub fn Review.can_step_forward(self) -> Bool {
  if @is_on_best_way() { @next_best_beam() is not none } else { @moment < @game.turns.size }
}

pub fn Review.step_back(edit self) {
  if not @can_step_back() { return }
  if @best_way_steps is some(steps) { @best_way_steps = steps - 1 } else { @moment -= 1 }
}

pub fn Review.step_forward(edit self) {
  if not @can_step_forward() { return }
  if @best_way_steps is some(steps) { @best_way_steps = steps + 1 } else { @moment += 1 }
}
