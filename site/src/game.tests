import ./samples { beams_of }
import ./tour

pub fn played_on(stop: tour.Number, row: Str) -> Game {
  continued(Game(tour.stop(stop).puzzle()), row)
}

// Plays a row on tour-1, A Small Quarrel. Left alone, it repeats every two laps, and "sl" wins it.
pub fn quarrel(row: Str) -> Game { played_on(1, row) }

fn continued(take start: Game, row: Str) -> Game {
  var game = start
  for beam in beams_of(row) { game.visit(beam) }

  game
}

test "left alone, the argument comes full circle" {
  expect quarrel("lllll").circle_laps() is none
  expect quarrel("llllll").circle_laps() == 2
  expect quarrel("l".repeat(100)).circle_laps() == 2
}

test "a lap in the shade isn't a circle" {
  expect quarrel("sss").position == quarrel("").position
  expect quarrel("sss").circle_laps() is none
}

test "one skip settles the quarrel, and then the lamp stops" {
  expect not quarrel("s").is_won()
  game = quarrel("slssl")
  expect game.is_won() and game.skips() == 1 and game.turns.size == 2
}

test "a skip counts even if the card wouldn't have changed" {
  game = quarrel("ls")
  expect game.skips() == 1 and game.best_finish() == 2
}

test "undoing goes back to just before the latest skip" {
  var game = quarrel("lslsl")
  game.undo_skip()
  expect game == quarrel("lsl")
  game.undo_skip()
  expect game == quarrel("l")
  game.undo_skip()
  expect game == quarrel("l")
}

test "going back from a win gives the game as it was, with no hint" {
  var back = quarrel("lslllllsl"), undone = quarrel("lslllllsl")
  expect back.is_won()
  back.rewind(8)
  undone.undo_skip()
  expect back == quarrel("lsllllls") and undone == quarrel("lslllll")
}

test "a win's review is free until that win is taken back, and a restart forgives it" {
  var game = quarrel("sl")
  game.pay_for_review()
  game.rewind(2)
  expect game.score()?.stars == 3

  var restarted = copy game
  restarted.restart()
  expect restarted == quarrel("")

  game.undo_skip()
  expect game.hint == :spent and continued(game, "sl").score()?.stars == 2
}

test "copying the best way from a win's review reaches par, with two stars" {
  expect score_after_review(quarrel("ssssl"), 1, [:lit]) == Score { skips: 1, stars: 2 }
}

test "rewinding gives back the game as it was" (beams: List<Beam>, kept: u8) {
  var game = quarrel(""), earlier = quarrel("")
  for i, beam in beams {
    game.visit(beam)
    if i < kept { earlier.visit(beam) }
  }

  game.rewind(kept)
  expect game == earlier
}

test "following the advice wins with the best score that was left" (beams: List<Beam>) {
  var game = quarrel("")
  for beam in beams { game.visit(beam) }

  promised = game.best_finish()
  while game.advice() is some(advice) {
    for _ in 0..advice.wait { game.visit(:lit) }

    expect game.position.lamp == advice.seat
    game.visit(:shaded)
  }

  for _ in 0..24 { game.visit(:lit) }

  expect game.is_won() and game.skips() == promised
}
