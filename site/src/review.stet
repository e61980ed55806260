// Going over a game. A review has its own copy, and never hands a move back to the player's.
import ./game { Game }
import ./slips { Slip }

pub type Review {
  pub readonly game: Game,
  pub readonly slips: List<Slip>,
  // How many of the player's visits have been made at the moment that's shown.
  pub readonly moment: Size,
}
  claim @moment <= @game.turns.size

// This is the only way to get a review, so none is had without paying for it.
pub fn Review.open(edit game: Game) -> Review {
  game.pay_for_review()
  found = slips.find(game)
  Review { game, moment: found.first()?.moment else 0, slips: found }
}

pub fn Review.lost(self) -> Int { @slips.sum(slip => slip.cost) }

// The game as it stood at the moment that's shown.
pub fn Review.shown(self) -> Game {
  var shown = @game
  shown.rewind(@moment)
  shown
}

// The slip that the visit after this moment was, if it was one.
pub fn Review.slip_at(self, moment: Int) -> Slip? {
  slip = try @slips.get(@slips.partition_point(it => it.moment < moment))
  if slip.moment == moment { slip } else { none }
}

// The slips from this visit on that have been made by the moment shown, or are just about to be.
pub fn Review.slips_in_sight(self, first: Int) -> List<Slip> {
  @slips.filter(slip => first <= slip.moment <= @moment)
}

pub fn Review.previous_slip(self) -> Slip? { @slips.last_where(slip => slip.moment < @moment) }

pub fn Review.next_slip(self) -> Slip? { @slips.first_where(slip => slip.moment > @moment) }

pub fn Review.go_to(edit self, moment: Size) {
  require moment <= @game.turns.size

  @moment = moment
}

pub fn Review.can_step_back(self) -> Bool { @moment > 0 }

pub fn Review.can_step_forward(self) -> Bool { @moment < @game.turns.size }

pub fn Review.step_back(edit self) {
  if @can_step_back() { @moment -= 1 }
}

pub fn Review.step_forward(edit self) {
  if @can_step_forward() { @moment += 1 }
}
