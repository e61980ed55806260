// The game that's being played, and the lamp's travel between its visits.
import widgets/toasts
import ./bookmark { Bookmark }
import ./booth
import ./game { Game }
import ./keeper { Kept }
import ./music_box
import ./overlay
import ./pencil { Pencil }
import ./records
import ./review { Review }
import ./reviewing
import ./ring { Beam }
import ./settings
import ./shade
import ./statement { Seat }
import ./ticket { Ticket }
import ./tune

// The lamp sets off from clear of the last card, with most of the way to the next still to go.
pub const head_start = 0.3

pub var ticket = booth.first_ticket()
pub var current = Game(@ticket.puzzle())
pub var pencil = Pencil()

// How far the lamp has come from the last card toward the next, from 0 to 1.
pub var progress = head_start

pub var is_paused = Window.matches_media("(prefers-reduced-motion: reduce)")

pub live is_won = @current.is_won()
pub live skips = @current.skips()
pub live par = @current.puzzle.par()
pub live final_score = @current.score()

fn visit(beam: Beam) {
  @current.visit(beam)
  @progress = 0.0

  // A won game gives up its room before its score needs any.
  save_or_give_way(if_it_stands: () => {
    music_box.play(tune.notes(@current))
    if @current.score() is some(score) { records.add(@ticket, score) }
  })
}

pub fn toggle_pause() { @is_paused = not @is_paused }

// Each move that's made by hand pauses the lamp, so that it can't run on past what was asked for.
pub fn step(beam: Beam) {
  @is_paused = true
  visit(beam)
}

pub fn step_back() { go_back((edit game) => game.rewind(game.turns.size - 1)) }

pub fn undo_skip() { go_back((edit game) => game.undo_skip()) }

fn go_back(take_back: pure fn(edit Game)) {
  // Going back plays no notes, and a win that it takes back stays in the records.
  claim never uses music_box.play
  claim never uses records.add

  was_hinted = @current.was_hinted()
  @is_paused = true
  take_back(edit @current)
  @progress = head_start
  save_or_give_way(if_it_stands: () => {
    if @current.was_hinted() and not was_hinted {
      toasts.show("You reviewed that win, so playing on counts as a hint.")
    }
  })
}

pub fn ask_for_hint() {
  @is_paused = true
  @current.ask_for_hint()
  save_or_give_way()
}

pub fn stop_for_review(show: fn(Review)) {
  // A won game's lamp has stopped already, and a pause would last into the next try.
  if not @is_won { @is_paused = true }
  opened = Review.open(edit @current)
  save_or_give_way(if_it_stands: () => show(opened))
}

pub fn play_from(moment: Size) {
  reviewing.close()
  @is_paused = true
  @current.play_from(moment)
  @progress = head_start
  save_or_give_way()
}

pub fn cycle_guess(seat: Seat) {
  if reviewing.is_open { return }
  @pencil.cycle(seat)
  save_or_give_way()
}

pub fn restart() {
  @current.restart()
  @progress = head_start
  save_or_give_way()
}

// Every move ends here. It's saved, unless another tab has kept a game of this ring since. Then the
// move gives way: that game replaces this one, and any review closes. So whatever depends on the
// move goes in `if_it_stands`, and nothing comes after this call.
fn save_or_give_way(if_it_stands: fn() = do_nothing) {
  match keeper.save() {
    :done => if_it_stands()
    :refused(newer) => {
      resume(newer)
      toasts.show("Another tab has played this ring since, so here’s that game instead.")
    }
  }
}

fn do_nothing() {}

pub fn start_afresh(ring: Ticket) {
  // A deal can be slow, so the one on the screen isn't made again.
  fresh = Game(if ring == @ticket { @current.puzzle } else { ring.puzzle() })
  @ticket = ring
  replace_game(fresh, none)
}

pub fn resume(kept: Kept) {
  // Coming back plays no notes, and changes no score.
  claim never uses music_box.play
  claim never uses records.add

  replace_game(kept.game, kept.bookmark)
  @is_paused = true
  shade.release_all()
}

fn replace_game(take game: Game, take bookmark: Bookmark?) {
  reviewing.close()
  @current = game
  @pencil = bookmark?.pencil else Pencil()
  @progress = head_start
  keeper.start_from(bookmark)
}

task circle {
  run while not @is_won and not @is_paused and overlay.shown is none

  var last_frame = await Window.next_frame()
  loop {
    now = await Window.next_frame()
    @progress += settings.pace.travel(now - last_frame)
    last_frame = now
    if @progress >= 1.0 { visit(shade.beam) }
  }
}
