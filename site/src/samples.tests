// Rings and games that several files' tests use. A game is written as a row of its keys, such as
// "sl", where S skips a card and L lights one.
import ./ring { Beam, Ring }

// Seat 0 calls seat 1 a liar, and seat 1 backs seat 2, who says that both of them are lying. Only
// seat 0 is true when it's settled.
pub const trio = Ring { statements: [:lying(1), :right(2), :both_neighbors_lying] }

// This wins tour-6, whose par is 3. It wastes a skip on Red in lap 2, and then misses one on Blue.
pub const five_skip_win = "sllllsllslsllsl"

pub fn beams_of(row: Str) -> List<Beam> {
  row.bytes.map(key => match key {
    's' => Beam.shaded
    'l' => Beam.lit
    else => panic("{row} isn't a row of skips and lights")
  })
}
