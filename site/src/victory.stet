// What takes the place of the controls once a ring is settled.
import ./play
import ./score { Score }
import ./stars { StarRow }

pub view Victory(score: Score) {
  <section class="victory" aria-label="Settled">
    <div class="award"><StarRow count={score.stars}/></div>
    <h2>"Settled in {score.skips.with_noun("skip", "skips")}"</h2>
    <p>{remark(score, play.par)}</p>
    <div class="row">
      <button on.click={play.restart()}>"Play again"</button>
    </div>
  </section>
}

fn remark(score: Score, par: Int) -> Text {
  if score.skips > par { return "Every card agrees, but it can be done in {par}." }

  "That’s par. Nobody can do it in fewer."
}
