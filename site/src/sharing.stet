import browser
import widgets/toasts
import ./play
import ./score { Score }

// Copies a few words about a win, with a link to the same ring.
pub action copy_challenge(score: Score) {
  skip if running

  link = "{window.location.origin}{window.location.pathname}?ring={play.ticket.code()}"
  skips = score.skips.with_noun("skip", "skips")
  challenge = "The Liars’ Carousel, {play.ticket.title()}: settled in {skips} (par {play.par}) {"★".repeat(score.stars)}"
  if await Clipboard.write("{challenge}\n{link}") {
    toasts.show("Copied your score and a link to this ring.", kind: :success)
  } else {
    toasts.show("This browser wouldn’t copy it, but the page’s address leads to this ring.")
  }
}
