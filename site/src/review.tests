import ./chart { fewest_skips }
import ./game { played_on, quarrel }
import ./ring { Position }
import ./samples { five_skip_win }

fn review_of(take played: Game) -> Review {
  var game = played
  Review.open(edit game)
}

test "a review opens just before the first slip, or at the start" {
  review = review_of(played_on(6, five_skip_win))

  // Any moment before a reviewed win is a game that has been reviewed before winning.
  expect review.shown() == review_of(played_on(6, "sllll")).game and review.lost() == 2
  expect review_of(quarrel("sl")).shown() == review_of(quarrel("")).game
}

test "it goes from slip to slip, and never to the one that it's already before" {
  var review = review_of(quarrel("sssss"))
  expect review.slips.map(slip => slip.moment) == [1, 2, 4]
  expect review.previous_slip() is none and review.next_slip()?.moment == 2
  review.go_to(3)
  expect review.previous_slip()?.moment == 2 and review.next_slip()?.moment == 4
  expect review.coming_slip() is none
  review.go_to(4)
  expect review.coming_slip()?.cost == 2
  expect review.previous_slip()?.moment == 2 and review.next_slip() is none
}

test "stepping goes through every visit, and stops at each end" (beams: List<Beam>) {
  var game = played_on(3, "")
  for beam in beams { game.visit(beam) }

  var review = review_of(game)
  for _ in 0..=beams.size { review.step_back() }

  for turn in game.turns {
    expect review.shown().position == turn.from
    review.step_forward()
  }

  review.step_forward()
  expect review.shown().turns == game.turns and not review.can_step_forward()
}

test "a review counts as a hint before a win, and is free after one" {
  var unwon = quarrel("s"), won = quarrel("sl"), hinted = quarrel("s")
  hinted.ask_for_hint()
  _ = Review.open(edit unwon)
  _ = Review.open(edit won)
  _ = Review.open(edit hinted)
  expect unwon.hint == :spent and hinted.hint == :showing and won.score()?.stars == 3
  unwon.visit(:lit)
  expect unwon.score()?.stars == 2
}

// A slow and plain model, which tries every row of visits that has no more skips than it's allowed.
// Shorter rows come first, and of two as long, the one that's lit where they first differ.
fn first_winning_row(game: Game, max_skips: Int) -> List<Beam> {
  var rows: List<(List<Beam>, Position)> = [([], game.position)]
  loop {
    if rows.first_where(row => game.ring().is_settled(row.1.truths)) is some(row) { return row.0 }
    rows = rows
      .flat_map(row => Beam.all.map(beam => (row.0 + [beam], game.ring().visit(row.1, beam))))
      .filter(row => row.0.count(beam => beam == :shaded) <= max_skips)
  }
}

test "the best way has fewest skips, then fewest visits, then light first" (beams: [Beam; 12]) {
  var game = played_on(each(1, 3, 6), "")
  for beam in beams { game.visit(beam) }

  var review = review_of(game)
  review.go_to(game.turns.size)
  skips = fewest_skips(game.ring(), game.position) else panic("it's a dead end")
  expect review.best_way() == first_winning_row(game, skips)
}
