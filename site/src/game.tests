import ./tour

// Left alone, this repeats every two laps. Only seat 0 is true when it's settled.
pub fn trio_game() -> Game {
  ring = Ring { statements: [:lying(1), :both_neighbors_right, :lying(0)] }
  start = Position { truths: Truths.of([0, 1]) }
  Game(Puzzle.of(ring, start) else panic("the trio was refused"))
}

// Plays a row such as "oo-o", where each dash is a skip.
pub fn played_out(row: Str) -> Game { continued(trio_game(), row) }

pub fn played_on(stop: tour.Number, row: Str) -> Game {
  continued(Game(tour.stop(stop).puzzle()), row)
}

fn continued(take start: Game, row: Str) -> Game {
  var game = start
  for mark in row.chars {
    game.visit(if mark == '-' { :shaded } else { :lit })
  }

  game
}

test "left alone, the argument comes full circle" {
  expect played_out("ooooo").circle_laps() is none
  expect played_out("oooooo").circle_laps() == 2
  expect played_out("o".repeat(100)).circle_laps() == 2
}

test "a lap in the shade isn't a circle" {
  expect played_out("---").position == trio_game().position
  expect played_out("---").circle_laps() is none
}

test "one skip settles the trio, and then the lamp stops" {
  expect not played_out("-").is_won()
  game = played_out("-o--o")
  expect game.is_won() and game.skips() == 1 and game.turns.size == 2
}

test "a skip counts even if the card wouldn't have changed" {
  game = played_out("o-")
  expect game.skips() == 1 and game.best_finish() == 2
}

test "undoing goes back to just before the latest skip" {
  var game = played_out("o-o-o")
  game.undo_skip()
  expect game == played_out("o-o")
  game.undo_skip()
  expect game == played_out("o")
  game.undo_skip()
  expect game == played_out("o")
}

test "going back from a win gives the game as it was, with no hint" {
  var back = played_out("o-ooooo-o"), undone = played_out("o-ooooo-o")
  expect back.is_won()
  back.rewind(8)
  undone.undo_skip()
  expect back == played_out("o-ooooo-") and undone == played_out("o-ooooo")
}

test "a win's review is free until that win is taken back, and a restart forgives it" {
  var game = played_out("-o")
  game.pay_for_review()
  game.rewind(2)
  expect game.score()?.stars == 3

  var restarted = copy game
  restarted.restart()
  expect restarted == trio_game()

  game.undo_skip()
  expect game.hint == :spent and continued(game, "-o").score()?.stars == 2
}

test "copying the best way from a win's review reaches par, with two stars" {
  expect score_after_review(played_out("----o"), 1, [:lit]) == Score { skips: 1, stars: 2 }
}

test "rewinding gives back the game as it was" (beams: List<Beam>, kept: u8) {
  var game = trio_game(), earlier = trio_game()
  for i, beam in beams {
    game.visit(beam)
    if i < kept { earlier.visit(beam) }
  }

  game.rewind(kept)
  expect game == earlier
}

test "following the advice wins with the best score that was left" (beams: List<Beam>) {
  var game = trio_game()
  for beam in beams { game.visit(beam) }

  promised = game.best_finish()
  while game.advice() is some(advice) {
    for _ in 0..advice.wait { game.visit(:lit) }

    expect game.position.lamp == advice.seat
    game.visit(:shaded)
  }

  for _ in 0..24 { game.visit(:lit) }

  expect game.is_won() and game.skips() == promised
}
