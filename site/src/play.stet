// The game on the screen, and the moves that change it.
import widgets/toasts
import ./bookmark { Bookmark }
import ./booth
import ./game { Game }
import ./keeper { Kept }
import ./music_box
import ./overlay
import ./pencil { Pencil }
import ./records
import ./review { Review }
import ./reviewing
import ./ring { Beam }
import ./shade
import ./statement { Seat }
import ./ticket { Ticket }
import ./travel { Travel, each_frame }
import ./tune

pub var ticket = booth.first_ticket()
pub var current = Game(@ticket.puzzle())
pub var pencil = Pencil()
pub var travel = Travel(is_paused: Window.matches_media("(prefers-reduced-motion: reduce)"))

pub live is_paused = @travel.is_paused
pub live is_won = @current.is_won()
pub live skips = @current.skips()
pub live par = @current.puzzle.par()
pub live final_score = @current.score()

fn visit(beam: Beam) {
  @current.visit(beam)
  @travel.point_at_card()

  // A won game gives up its room before its score needs any.
  save_or_give_way(if_it_stands: () => {
    music_box.play(tune.notes(@current))
    if @current.score() is some(score) { records.add(@ticket, score) }
  })
}

task run_lamp {
  run while not @is_won and not @is_paused and overlay.shown is none

  await each_frame(distance => if @travel.advance(distance) { visit(shade.beam) })
}

pub fn toggle_pause() { @travel.toggle_pause() }

// Each move that's made by hand pauses the lamp, so that it can't run on past what was asked for.
pub fn step(beam: Beam) {
  @travel.pause()
  visit(beam)
}

pub fn step_back() { go_back((edit game) => game.rewind(game.turns.size - 1)) }

pub fn undo_skip() { go_back((edit game) => game.undo_skip()) }

fn go_back(take_back: pure fn(edit Game)) {
  // Going back plays no notes, and a win that it takes back stays in the records.
  claim never uses music_box.play
  claim never uses records.add

  was_hinted = @current.was_hinted()
  @travel.pause()
  take_back(edit @current)
  @travel.stand_clear()
  save_or_give_way(if_it_stands: () => {
    if @current.was_hinted() and not was_hinted {
      toasts.show("You reviewed that win, so playing on counts as a hint.")
    }
  })
}

pub fn ask_for_hint() {
  @travel.pause()
  @current.ask_for_hint()
  save_or_give_way()
}

pub fn stop_for_review(show: fn(Review)) {
  // A won game's lamp has stopped already, and a pause would last into the next try.
  if not @is_won { @travel.pause() }
  opened = Review.open(edit @current)
  save_or_give_way(if_it_stands: () => show(opened))
}

pub fn play_from(moment: Size) {
  reviewing.close()
  @travel.pause()
  @current.play_from(moment)
  @travel.stand_clear()
  save_or_give_way()
}

pub fn cycle_guess(seat: Seat) {
  if reviewing.is_open { return }
  @pencil.cycle(seat)
  save_or_give_way()
}

pub fn restart() {
  @current.restart()
  @travel.stand_clear()
  save_or_give_way()
}

// Every move ends here. It's saved, unless another tab has kept a game of this ring since. Then the
// move gives way: that game replaces this one, and any review closes. So whatever depends on the
// move goes in `if_it_stands`, and nothing comes after this call.
fn save_or_give_way(if_it_stands: fn() = do_nothing) {
  match keeper.save() {
    :done => if_it_stands()
    :refused(newer) => {
      resume(newer)
      toasts.show("Another tab has played this ring since, so here’s that game instead.")
    }
  }
}

fn do_nothing() {}

pub fn start_afresh(ring: Ticket) {
  // A deal can be slow, so the one on the screen isn't made again.
  fresh = Game(if ring == @ticket { @current.puzzle } else { ring.puzzle() })
  @ticket = ring
  replace_game(fresh, none)
}

pub fn resume(kept: Kept) {
  // Coming back plays no notes, and changes no score.
  claim never uses music_box.play
  claim never uses records.add

  replace_game(kept.game, kept.bookmark)
  @travel.pause()
  shade.release_all()
}

fn replace_game(take game: Game, take bookmark: Bookmark?) {
  reviewing.close()
  @current = game
  @pencil = bookmark?.pencil else Pencil()
  @travel.stand_clear()
  keeper.start_from(bookmark)
}
