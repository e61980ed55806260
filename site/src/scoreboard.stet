import ./play

pub view Scoreboard() {
  <dl class="scoreboard">
    <div><dt>"Skips"</dt><dd id="skips" class.over={play.skips > play.par}>{play.skips}</dd></div>
    <div><dt>"Par"</dt><dd id="par">{play.par}</dd></div>
  </dl>
}
