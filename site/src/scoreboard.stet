import ./play
import ./records
import ./scene

pub view Scoreboard() {
  <dl class="scoreboard">
    <div><dt>"Skips"</dt><dd id="skips" class.over={scene.skips > play.par}>{scene.skips}</dd></div>
    <div><dt>"Par"</dt><dd id="par">{play.par}</dd></div>
    if records.best(play.ticket) is some(best) {
      <div><dt>"Best"</dt><dd id="best">{best.skips}</dd></div>
    }
  </dl>
}
