// What's kept of an unfinished game. It has the lamp's visits and not the cards, so the only way
// back to the game is to play them again from the ring's start.
import crc
import json { Json }
import ./game { Game, Hint }
import ./pencil { Pencil }
import ./puzzle { Puzzle }
import ./ring { Beam }

// A visit is one byte, so that a long game is quick to save.
const lit: u8 = 0
const shaded: u8 = 1

pub data Bookmark { visits: List<u8>, hint: Hint, pencil: Pencil }
Bookmark is Json { is_saved = true }

// Gives none unless the game is unfinished.
pub fn Bookmark.of(game: Game, pencil: Pencil) -> Bookmark? {
  claim (result is not none)
    == (not game.is_won() and (game.skips() > 0 or game.was_hinted() or not pencil.is_empty()))
  claim if result is some(bookmark) { bookmark.skips() == game.skips() }

  if game.is_won() { return none }
  bookmark = Bookmark {
    visits: game.turns.map(turn => if turn.beam == :shaded { shaded } else { lit }),
    hint: game.hint,
    pencil,
  }

  if bookmark.is_worth_keeping() { bookmark } else { none }
}

pub fn Bookmark.skips(self) -> Size { @visits.count(visit => visit == shaded) }

fn Bookmark.is_worth_keeping(self) -> Bool {
  @skips() > 0 or @hint != :unasked or not @pencil.is_empty()
}

// Gives none if no unfinished game of this puzzle could have left this bookmark.
pub fn Bookmark.game(self, puzzle: Puzzle) -> Game? {
  claim if result is some(game) { game.puzzle == puzzle and Bookmark.of(game, @pencil) == self }

  if not @is_worth_keeping() or not @pencil.is_for(puzzle.ring) { return none }
  if @visits.any(visit => visit != lit and visit != shaded) { return none }
  beams = @visits.map(visit => if visit == shaded { Beam.shaded } else { :lit })
  replayed = try Game.replay(puzzle, beams, @hint)

  // Writing its visits down again gives the same bytes.
  prove replayed.turns.map(turn => if turn.beam == :shaded { shaded } else { lit }) == @visits
  replayed
}

// The text to save for the ring that has this code. Without the checksum, damage could turn it into
// another game that can be played.
pub fn Bookmark.write(self, code: Str) -> Text {
  body = json.encode(self)
  "{checksum(code, body)} {body}"
}

// Gives none if the text is damaged, or was written for another ring.
pub fn Bookmark.parse(text: Str, code: Str) -> Bookmark? {
  (sum, some(body)) = text.cut(' ') else return none
  if sum != "{checksum(code, body)}" { return none }
  json.try_decode<Bookmark>(body)
}

fn checksum(code: Str, body: Str) -> u32 { crc.crc32(crc.crc32(0, code), body) }

pub proof fn text_reads_back(bookmark: Bookmark, code: Str) {
  claim Bookmark.parse(bookmark.write(code), code) == bookmark
}

// Every unfinished game comes back from its bookmark, and is the one that was left.
pub proof fn comes_back_as_left(left: Game, pencil: Pencil) {
  require pencil.is_for(left.ring())
  claim if Bookmark.of(left, pencil) is some(bookmark) {
    bookmark.game(left.puzzle) == left and bookmark.pencil == pencil
  }

  if not left.is_won() { game.replays_exactly(left) }
}

// Leaving never gives back a skip or a hint, whether the game comes back or the ring opens afresh.
pub proof fn leaving_gives_nothing_back(left: Game, pencil: Pencil) {
  require pencil.is_for(left.ring()) and not left.is_won()

  spec back = Bookmark.of(left, pencil)?.game(left.puzzle) else Game(left.puzzle)
  claim back.skips() == left.skips() and back.was_hinted() == left.was_hinted()

  comes_back_as_left(left, pencil)
}
