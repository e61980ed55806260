// What takes the place of the controls once a ring is settled.
import ./booth
import ./commands
import ./play
import ./score { Score, max_stars }
import ./sharing
import ./stars { StarRow }

pub view Victory(score: Score) {
  // This appears under a thumb that may be on its way to the shade button, so it waits a moment.
  var takes_presses = false

  task wake {
    // On a phone, large text can push the buttons off the bottom, and the page may have been
    // scrolled down to the controls that this replaces.
    Window.scroll_into_view("after-win")
    Window.scroll_into_view("stage")
    await sleep(700ms)
    @takes_presses = true
  }

  <section class="victory" aria-label="Settled">
    <div class="award"><StarRow count={score.stars}/></div>
    <h2>"Settled in {score.skips.with_noun("skip", "skips")}"</h2>
    <p>{remark(score, play.par)}</p>
    <fieldset id="after-win" disabled={not @takes_presses}>
      // These come first, so that a second click can't land on the Hint that takes their place.
      <button on.click={commands.run(:step_back)}>"Back"</button>
      <button on.click={commands.run(:undo_skip)}>"Undo skip"</button>
      <button class="primary" autofocus={@takes_presses} on.click={booth.go_to_next()}>
        "Next ring"
      </button>
      <button on.click={commands.run(:restart)}>"Play again"</button>
      <button on.click={commands.run(:review)}>"Review"</button>
      <button on.click={sharing.copy_challenge(score)}>"Share"</button>
    </fieldset>
  </section>
}

fn remark(score: Score, par: Int) -> Text {
  if score.skips > par { return "Every card agrees, but it can be done in {par}." }
  if score.stars < max_stars {
    return "That’s par. Do it without a hint for the third star."
  }

  "That’s par. Nobody can do it in fewer."
}
