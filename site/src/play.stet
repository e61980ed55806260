// The game that's being played, and the lamp's travel between its visits.
import ./booth
import ./game { Game }
import ./music_box
import ./overlay
import ./pencil { Pencil }
import ./records
import ./ring { Beam }
import ./settings
import ./shade
import ./statement { Seat }
import ./ticket { Ticket }
import ./tune

// A hidden tab gets no frames, so a long gap counts as a short one.
const longest_frame = 100.0

// The lamp sets off from clear of the last card, with most of the way to the next still to go.
const head_start = 0.3

pub var ticket = booth.first_ticket()
pub var current = Game(@ticket.puzzle())
pub var pencil = Pencil()

// How far the lamp has come from the last card toward the next, from 0 to 1.
pub var progress = head_start

pub var is_paused = Window.matches_media("(prefers-reduced-motion: reduce)")

pub live ring = @current.ring()
pub live truths = @current.truths()
pub live is_won = @current.is_won()
pub live is_over_skipped_card = @progress < head_start and @current.turns.last()?.beam == :shaded
pub live skips = @current.skips()
pub live par = @current.puzzle.par()
pub live final_score = @current.score()

fn visit(beam: Beam) {
  @current.visit(beam)
  @progress = 0.0
  music_box.play(tune.notes(@current))
  if @current.score() is some(score) { records.add(@ticket, score) }
}

pub fn toggle_pause() { @is_paused = not @is_paused }

// Each move that's made by hand pauses the lamp, so that it can't run on past what was asked for.
pub fn step(beam: Beam) {
  @is_paused = true
  visit(beam)
}

pub fn step_back() {
  @is_paused = true
  @current.rewind(@current.turns.size - 1)
  @progress = head_start
}

pub fn undo_skip() {
  @is_paused = true
  @current.undo_skip()
  @progress = head_start
}

pub fn ask_for_hint() {
  @is_paused = true
  @current.ask_for_hint()
}

pub fn cycle_guess(seat: Seat) { @pencil.cycle(seat) }

pub fn restart() {
  @current.restart()
  @progress = head_start
}

pub fn open(chosen: Ticket) {
  @ticket = chosen
  @current = Game(chosen.puzzle())
  @pencil = Pencil()
  @progress = head_start
}

task circle {
  run while not @is_won and not @is_paused and overlay.shown is none

  var last_frame = await Window.next_frame()
  loop {
    now = await Window.next_frame()
    @progress += min(now - last_frame, longest_frame) / settings.pace.milliseconds_per_card
    last_frame = now
    if @progress >= 1.0 { visit(shade.beam) }
  }
}
