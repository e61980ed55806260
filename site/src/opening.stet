// Opening a ring: its kept game comes back, and any other games that are over the limit go.
import widgets/toasts
import ./keeper
import ./music_box
import ./play
import ./records
import ./reviewing
import ./shelf
import ./ticket { Ticket }

pub fn open(ring: Ticket) {
  // Coming back plays no notes, and changes no score.
  claim never uses music_box.play
  claim never uses records.add

  play.start_afresh(ring)
  resume_kept_game()
  drop_oldest_games()
}

// The ring on the screen is opened again only for another tab's game, so one in progress goes on.
pub fn choose(ring: Ticket) {
  if ring != play.ticket or keeper.unseen_game() is not none {
    open(ring)
  } else if play.is_won and not reviewing.is_open {
    play.restart()
  }
}

// The ring has just started afresh, so any sound game on the shelf is unseen.
fn resume_kept_game() {
  claim before shelf.remove(_) { last keeper.unseen_game() returned none }

  if keeper.unseen_game() is some(kept) {
    play.resume(kept)
    toasts.show("Picked up where you left off.", duration: 3s)
  } else if shelf.has(play.ticket) {
    shelf.remove(play.ticket)
    toasts.show("This ring’s kept game was damaged, so it starts afresh.", kind: :warning)
  }
}

fn drop_oldest_games() {
  claim before shelf.remove(ring) { ring != play.ticket }

  dropped = shelf.push_out_oldest(play.ticket)
  if dropped.is_empty() { return }
  names = dropped.map(ring => "{ring.title()} ({ring.series()})").join(", ")
  notice = "Only {shelf.max_games} other games are kept, so the oldest had to go: {names}."
  toasts.show(notice, kind: :warning, duration: 10s)
}

// Back and Forward can bring the whole page out of the browser's cache, with its lamp running and a
// game that has been played on since. With nothing kept, the screen stays as the browser left it.
task reopen_from_cache {
  loop {
    await Window.wait_for(["pagehide"])
    await Window.wait_for(["pageshow"])
    is_kept = keeper.last_kept is not none or shelf.has(play.ticket)
    if is_kept { open(play.ticket) } else { drop_oldest_games() }
  }
}
