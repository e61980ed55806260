import ./game { quarrel }
import ./statement { Seat }

fn penciled(seats: [Seat]) -> Pencil {
  var pencil = Pencil()
  for seat in seats { pencil.cycle(seat) }

  pencil
}

fn comes_back(visits: List<u8>, guessed: [Seat]) -> Bool {
  bookmark = Bookmark { visits, hint: :unasked, pencil: penciled(guessed) }
  bookmark.game(quarrel("").puzzle) is not none
}

test "a skip, a hint or a guess makes a game unfinished, until it's won" {
  expect Bookmark.of(quarrel("llll"), Pencil()) is none
  expect Bookmark.of(quarrel("llll"), penciled([1, 1, 1])) is none
  expect Bookmark.of(quarrel("llll"), penciled([1]))?.skips() == 0
  expect Bookmark.of(quarrel("lsls"), Pencil())?.skips() == 2
  expect Bookmark.of(quarrel("sl"), penciled([1])) is none

  var hinted = quarrel("")
  hinted.ask_for_hint()
  expect Bookmark.of(hinted, Pencil()) is not none
}

type QuarrelSeat = Int where 0 <= it < 3
type Move = visit(Beam) | back | undo_skip | hint | guess(QuarrelSeat)

test "an unfinished game comes back from its text as it was" (moves: List<Move>) {
  var left = quarrel(""), pencil = Pencil()
  for move in moves {
    match move {
      :visit(beam) => left.visit(beam)
      :back => left.rewind(max(0, left.turns.size - 1))
      :undo_skip => left.undo_skip()
      :hint => left.ask_for_hint()
      :guess(seat) => pencil.cycle(seat)
    }

    text = (Bookmark.of(left, pencil) else continue).write("tour-1")
    found = Bookmark.parse(text, "tour-1") else panic("it doesn't read back")
    expect found.game(left.puzzle) == left and found.pencil == pencil
  }
}

test "a game that couldn't have been played, or wouldn't have been kept, doesn't come back" {
  expect comes_back([shaded], [2])
  expect not comes_back([shaded], [3])
  expect not comes_back([shaded, 2], [])
  expect not comes_back([lit, lit], [])

  // The first two visits win.
  expect not comes_back([shaded, lit], [])
  expect not comes_back([shaded, lit, shaded], [])
}

fn sample_text() -> Text {
  bookmark = Bookmark.of(quarrel("lsls"), penciled([0, 2, 2])) else panic("it's unfinished")
  bookmark.write("tour-1")
}

test "a text that's cut short, has a changed character or is another ring's can't be read" {
  text = sample_text()
  expect Bookmark.parse(text, "tour-1") is not none and Bookmark.parse(text, "tour-2") is none
  for at in 0..text.size {
    expect Bookmark.parse(text[..at], "tour-1") is none
    for other in ["0", "1", "A", "B", " "] {
      changed = "{text[..at]}{other}{text[at + 1..]}"
      expect changed == text or Bookmark.parse(changed, "tour-1") is none
    }
  }
}

test "the saved form stays the same, so that games which are already kept still open" {
  expect sample_text()
    == `2243168984 {"visits":"AAEAAQ==","hint":"unasked","pencil":{"guesses":[[0,true],[2,false]]}}`
}
