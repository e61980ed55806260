// Saves the game on the screen, and can tell this tab's kept game from another tab's.
import widgets/toasts
import ./bookmark { Bookmark }
import ./game { Game }
import ./play
import ./shelf

pub data Kept { bookmark: Bookmark, game: Game }

// A save is refused if it would replace or drop a game that another tab has kept since.
pub type Saving = done | refused(newer: Kept)

// This tab's game as of its last save. The shelf may have another tab's by now.
pub var last_kept: Bookmark? = none

tested claim @last_kept == Bookmark.of(play.current, play.pencil)

var has_told_of_full_storage = false

// Starts over with a game that has just been put on the screen. A fresh one has no bookmark.
pub fn start_from(take bookmark: Bookmark?) {
  @last_kept = bookmark
  @has_told_of_full_storage = false
}

// The open ring's kept game, if it's sound and isn't the one that this tab last kept or resumed.
pub fn unseen_game() -> Kept? {
  bookmark = try shelf.find(play.ticket)
  if @last_kept == bookmark { return none }
  Kept { game: try bookmark.game(play.current.puzzle), bookmark }
}

// Keeps the game if it's unfinished, and otherwise drops its kept copy.
pub fn save() -> Saving {
  claim before Storage.set(_, _, _) { last unseen_game() returned none }

  // No move saves or drops another ring's game.
  claim before shelf.put(ring, _) { ring == play.ticket }
  claim before shelf.remove(ring) { ring == play.ticket }

  // Only a change is saved, so a tab that has only watched is left alone.
  latest = Bookmark.of(play.current, play.pencil)
  if latest == @last_kept { return :done }
  if unseen_game() is some(newer) { return :refused(newer) }

  @last_kept = latest
  if latest is some(unfinished) { put_or_warn(unfinished) } else { shelf.remove(play.ticket) }
  :done
}

fn put_or_warn(unfinished: Bookmark) {
  is_kept = shelf.put(play.ticket, unfinished)
  if not is_kept and not @has_told_of_full_storage {
    toasts.show("There’s no room to keep this game, but you can play on.", kind: :warning)
  }

  @has_told_of_full_storage = not is_kept
}
