// What's drawn on the carousel and around it: the game being played, or a moment of its review.
import ./play
import ./reviewing
import ./shade

pub live game = if reviewing.review is some(review) { review.shown() } else { play.current }

pub live ring = @game.ring()
pub live truths = @game.truths()
pub live skips = @game.skips()
pub live is_settled = @game.is_won()

// A settled ring in a review is no win.
pub live is_festive = play.is_won and not reviewing.is_open

pub live progress = if reviewing.is_open { reviewing.progress } else { play.progress }
pub live is_paused = reviewing.is_open or play.is_paused

// The hood stays on until the lamp is clear of a skipped card, so that card never looks lit.
pub live is_shaded =
  shade.is_down or (@progress < play.head_start and @game.turns.last()?.beam == :shaded)
