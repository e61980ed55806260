import widgets/shortcuts
import ./face { Face }
import ./keys
import ./panel { Panel }

pub view Help() {
  <Panel title="How to play">
    <div class="sides">
      <div class="side-up">
        <span class="portrait"><Face color={:blue} is_lying={false}/></span>
        <p>"A " <b>"true"</b> " card counts as " <b>"right"</b> "."</p>
      </div>
      <div class="side-down">
        <span class="portrait"><Face color={:red} is_lying={true}/></span>
        <p>"A " <b>"false"</b> " card counts as " <b>"lying"</b> "."</p>
      </div>
    </div>
    <ol>
      <li>
        <b>"The lamp flips cards. "</b>
        "When it points straight at one, that card takes the truth value of its statement. "
        "That upsets other cards, so left alone, the argument never ends."
      </li>
      <li>
        <b>"Hold the button, or Space, to shade it. "</b>
        "A shaded card never changes. Each card that the lamp passes in the shade costs one skip."
      </li>
      <li>
        <b>"Make every card agree at once. "</b>
        "A card agrees when what it shows matches its statement, even if both are false. "
        "Par is the fewest skips that can do it, and earns three stars."
      </li>
    </ol>
    <p class="muted">
      "You can’t get stuck, and there’s no clock. Use Light and Skip to go a card at a time, "
      "and click a card to pencil in how you think it ends. "
      "An unfinished game is kept in this browser, so you can leave and come back to it."
    </p>
    <p class="muted">
      "A win can be taken back with Back or Undo skip, to try another ending. "
      "It stays in your records, and going back isn’t a hint."
    </p>
    <shortcuts.Sheet class="keys" commands={keys.game_shortcuts}/>
    <h3>"Where was par lost?"</h3>
    <p>
      <b>"Review"</b>
      " steps through your game and lists its slips. "
      "A slip is a wasted skip or a missed one, which raised the best finish that was still in reach. "
      <b>"Show the best way"</b>
      " follows a perfect finish from any moment, and "
      <b>"Play from here"</b>
      " takes your game back to that moment."
    </p>
    <p class="muted">
      "Before a win, a review counts as a hint, which rules out the third star until you restart. "
      "After a win it’s free, unless you then take that win back. "
      "Play from here always counts as a hint."
    </p>
    <shortcuts.Sheet class="keys" commands={keys.review_shortcuts}/>
  </Panel>
}
