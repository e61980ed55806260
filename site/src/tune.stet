// The argument as music. Each card has a note, so an argument that circles plays a tune that
// repeats.
import ./game { Game }
import ./statement { Seat }

pub data Note { hertz: F64, delay: F64 = 0.0, seconds: F64 = 1.1 }

// A pentatonic scale, in semitones above middle C, whose notes sound well in any order.
const scale = [0, 4, 7, 9, 12, 14, 16, 19]

const thud = Note { hertz: 98.0, seconds: 0.25 }

// A true card sings an octave above a false one.
fn pitch(seat: Seat, value: Bool) -> F64 {
  semitones = scale[seat] + (if value { 12 } else { 0 })
  261.63 * (2.0).pow(F64(semitones) / 12.0)
}

// What to play for the latest visit.
pub fn notes(game: Game) -> List<Note> {
  turn = game.turns.last() else return []
  if turn.beam == :shaded { return [thud] }
  if game.is_won() {
    return game.ring()
      .seats()
      .map(seat => Note { hertz: pitch(seat, true), delay: 0.1 * F64(seat), seconds: 2.0 })
  }

  [Note { hertz: pitch(turn.from.lamp, game.truths().at(turn.from.lamp)) }]
}
