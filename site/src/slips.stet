// The visits at which a game lost par.
import ./game { Game, Turn }
import ./puzzle { Puzzle, played, skips_in }
import ./ring { Beam }
import ./statement { Seat }

// A visit that raised the best finish by `cost`. `moment` is how many visits came before it.
pub data Slip { key moment: Size, seat: Seat, beam: Beam, cost: Int }

pub table kind_of(beam: Beam) -> Str {
  :shaded => "wasted skip"
  :lit    => "missed skip"
}

// The best finish when only this many visits had been made: the skips so far, plus the fewest that
// were still needed.
pub spec fn finish_at(game: Game, moment: Int) -> Int {
  require 0 <= moment <= game.turns.size

  beams = game.turns[..moment].map(turn => turn.beam)
  then = played(game.ring(), game.puzzle.start, beams)
  skips_in(beams) + game.puzzle.chart.at(then).skips
}

// Whether this slip is a visit of the game, and costs just what that added to the best finish.
spec fn is_slip_of(game: Game, slip: Slip) -> Bool {
  slip.moment < game.turns.size
    and slip.seat == game.turns[slip.moment].from.lamp
    and slip.beam == game.turns[slip.moment].beam
    and slip.cost == finish_at(game, slip.moment + 1) - finish_at(game, slip.moment)
    and slip.cost > 0
}

pub fn find(game: Game) -> List<Slip> {
  // The slips are just the visits that raised the best finish, in order.
  claim every slip in result { is_slip_of(game, slip) }
  claim every moment in 0..game.turns.size {
    finish_at(game, moment + 1) == finish_at(game, moment)
      or any slip in result { slip.moment == moment }
  }

  claim every i in 1..result.size { result[i - 1].moment < result[i].moment }

  // Their costs account for all that was lost, and for no more.
  claim result.sum(slip => slip.cost) == game.best_finish() - game.puzzle.par()

  var slips = List<Slip>()
  for moment, turn in game.turns {
    invariant every slip in slips { is_slip_of(game, slip) and slip.moment < moment }
    invariant every earlier in 0..moment {
      finish_at(game, earlier + 1) == finish_at(game, earlier)
        or any slip in slips { slip.moment == earlier }
    }

    invariant slips.sum(slip => slip.cost) == finish_at(game, moment) - game.puzzle.par()

    cost = cost_of(game.puzzle, turn)
    prove cost >= 0 and cost == finish_at(game, moment + 1) - finish_at(game, moment)
    if cost > 0 {
      slips.push(Slip { moment, seat: turn.from.lamp, beam: turn.beam, cost })
    }
  }

  slips
}

fn cost_of(puzzle: Puzzle, turn: Turn) -> Int {
  taken = puzzle.chart.by_way_of(puzzle.ring, turn.from, turn.beam)
  taken.skips - puzzle.chart.at(turn.from).skips
}
