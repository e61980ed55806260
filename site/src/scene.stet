// What's drawn on the carousel and around it: the game being played, or a moment of its review.
import ./play
import ./reviewing
import ./shade

pub live game = if reviewing.review is some(review) { review.shown() } else { play.current }

pub live ring = @game.ring()
pub live truths = @game.truths()
pub live skips = @game.skips()
pub live is_settled = @game.is_won()

// A settled ring in a review is no win.
pub live is_festive = play.is_won and not reviewing.is_open

pub live travel = if reviewing.is_open { reviewing.travel } else { play.travel }

// The hood stays on until the lamp is clear of a skipped card, so that card never looks lit.
live is_over_skipped_card = @travel.is_leaving_card() and @game.turns.last()?.beam == :shaded

// The best way works the shade for itself.
live is_about_to_skip =
  not @travel.is_paused and reviewing.next_best_beam == :shaded and @travel.is_nearing_card()

pub live is_shaded = shade.is_down or @is_over_skipped_card or @is_about_to_skip
