// The record of an argument, laid out with a column for each lap and a row for each card.
import ./game { Game }
import ./ring { Beam }
import ./statement { Seat }

pub const laps_shown = 12

// What a card showed after one visit. Laps count from 0.
pub data Entry { key number: Int, lap: Int, seat: Seat, value: Bool, beam: Beam }

pub fn lap_of(game: Game, turn_number: Int) -> Int {
  (game.puzzle.start.lamp + turn_number) / game.ring().size()
}

// The lap of the next visit.
pub fn current_lap(game: Game) -> Int { lap_of(game, game.turns.size) }

pub fn first_lap(game: Game) -> Int { max(0, current_lap(game) + 1 - laps_shown) }

// The number of the earliest visit that's drawn.
pub fn first_visit(game: Game) -> Int {
  max(0, first_lap(game) * game.ring().size() - game.puzzle.start.lamp)
}

pub fn entries(game: Game) -> List<Entry> {
  first = first_visit(game)
  List.filled_by(game.turns.size - first, i => entry(game, first + i))
}

fn entry(game: Game, number: Int) -> Entry {
  turn = game.turns[number]
  seat = turn.from.lamp
  value = game.ring().visit(turn.from, turn.beam).truths.at(seat)
  Entry { number, lap: lap_of(game, number), seat, value, beam: turn.beam }
}
