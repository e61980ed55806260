// What's drawn on the carousel and around it: the game being played, or a moment of its review.
import ./play
import ./reviewing
import ./shade

pub live game = if reviewing.review is some(review) { review.shown() } else { play.current }

pub live ring = @game.ring()
pub live truths = @game.truths()
pub live skips = @game.skips()
pub live is_settled = @game.is_won()

// A settled ring in a review is no win.
pub live is_festive = play.is_won and not reviewing.is_open

pub live progress = if reviewing.is_open { reviewing.progress } else { play.progress }
pub live is_paused = if reviewing.is_open { not reviewing.is_running } else { play.is_paused }

// The hood stays on until the lamp is clear of a skipped card, so that card never looks lit.
live is_over_skipped_card = @progress < play.head_start and @game.turns.last()?.beam == :shaded

// The best way works the shade for itself.
live is_about_to_skip =
  reviewing.is_running and reviewing.next_best_beam == :shaded and @progress > 1.0 - play.head_start

pub live is_shaded = shade.is_down or @is_over_skipped_card or @is_about_to_skip
