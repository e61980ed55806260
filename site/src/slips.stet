// The visits at which a game lost par.
import ./game { Game, Turn }
import ./puzzle { Puzzle }
import ./ring { Beam }
import ./statement { Seat }

// A visit that raised the best finish by `cost`. `moment` is how many visits came before it.
pub data Slip { key moment: Size, seat: Seat, beam: Beam, cost: Int }

pub table kind_of(beam: Beam) -> Str {
  :shaded => "wasted skip"
  :lit    => "missed skip"
}

pub fn find(game: Game) -> List<Slip> {
  var slips = List<Slip>()
  for moment, turn in game.turns {
    cost = cost_of(game.puzzle, turn)
    if cost > 0 {
      slips.push(Slip { moment, seat: turn.from.lamp, beam: turn.beam, cost })
    }
  }

  slips
}

fn cost_of(puzzle: Puzzle, turn: Turn) -> Int {
  taken = puzzle.chart.by_way_of(puzzle.ring, turn.from, turn.beam)
  taken.skips - puzzle.chart.at(turn.from).skips
}
