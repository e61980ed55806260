import ./narration
import ./play
import ./sentence { Sentence }

pub view Commentary(tip: Str) {
  // A running lamp changes these too often for them to be read aloud.
  <div class="commentary" aria-live={if play.is_paused { "polite" } else { "off" }}>
    <p class="line">
      <span class="label">"Next"</span>
      <span id="forecast"><Sentence pieces={narration.forecast(play.current)}/></span>
    </p>
    if narration.hint(play.current) is some(hint) {
      <p class="line hint">
        <span class="label">"Hint"</span>
        <span id="hint"><Sentence pieces={hint}/></span>
      </p>
    } else {
      <p class="line tip"><span class="label">"Tip"</span><span>{tip}</span></p>
    }
  </div>
}
