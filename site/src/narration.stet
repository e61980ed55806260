// What the page says about a game, in play and in review.
import ./game { Game }
import ./minutes
import ./review { Review }
import ./slips { kind_of }
import ./wording { Piece, value_name }

// What the lamp will do to the next card, unless it's shaded.
pub fn forecast(game: Game) -> List<Piece> {
  seat = game.position.lamp
  verdict = value_name(game.ring().verdict(seat, game.truths()))
  outcome = if game.ring().agrees(seat, game.truths()) { "stay" } else { "flip to" }
  [:name(seat), :words("’s statement is {verdict}, so if lit it will {outcome} {verdict}.")]
}

pub fn hint(game: Game) -> List<Piece>? {
  // There's no hint to read unless it counts against the try.
  claim (result is not none) == (game.hint == :showing)

  if game.hint != :showing { return none }
  var pieces = next_move(game)
  if game.best_finish() > game.puzzle.par() {
    pieces.push(
      :words(" Par is out of reach from here, but you can finish in {game.best_finish()}.")
    )
  }

  pieces
}

fn next_move(game: Game) -> List<Piece> {
  advice = game.advice() else return [:words("No more skips are needed. Let the lamp run.")]
  if advice.wait == 0 {
    return [:words("Skip "), :name(advice.seat), :words(" now.")]
  }

  lit = advice.wait.with_noun("more card", "more cards")
  [:words("Light {lit}, then skip "), :name(advice.seat), :words(".")]
}

// What came next, at the moment that a review shows.
pub fn recap(review: Review) -> List<Piece> {
  if review.is_on_best_way() { return best_way_recap(review) }
  turn = review.game.turns.get(review.moment) else {
    if review.game.is_won() { return [:words("This is where you won.")] }
    return [:words("This is as far as you’ve played.")]
  }

  lap = minutes.lap_of(review.game, review.moment) + 1
  verdict: Text = match review.coming_slip() {
    some(slip) => ". That’s a {kind_of(slip.beam)}, costing {slip.cost}."
    none => ", which cost nothing."
  }

  [
    :words(
      "Next, on lap {lap.with_commas()}, you {if turn.beam == :shaded { "skipped" } else { "lit" }} "
    ),
    :name(turn.from.lamp),
    :words(verdict),
  ]
}

fn best_way_recap(review: Review) -> List<Piece> {
  shown = review.shown()
  beam = review.next_best_beam() else {
    skips = shown.skips().with_noun("skip", "skips")
    return [:words("The best way ends here, in {skips}. This isn’t your game.")]
  }

  [
    :words("Next, the best way {if beam == :shaded { "skips" } else { "lights" }} "),
    :name(shown.position.lamp),
    :words(". This isn’t your game."),
  ]
}
