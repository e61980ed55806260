import icons { Icon }
import ./music_box
import ./overlay

pub view TopBar() {
  <header>
    <h1>"The Liars’ Carousel"</h1>
    <button class="ghost" on.click={overlay.show(:rings)}>
      <Icon name={icons.ticket}/>"Rings"
    </button>
    <button
      class="ghost icon"
      aria-label="Music"
      data-tip="Music"
      aria-pressed={music_box.is_on}
      on.click={music_box.toggle()}
    >
      <Icon name={if music_box.is_on { icons.volume_2 } else { icons.volume_x }}/>
    </button>
    <button
      class="ghost icon"
      aria-label="How to play"
      data-tip="How to play"
      on.click={overlay.show(:help)}
    >
      <Icon name={icons.circle_question_mark}/>
    </button>
    <p>"Make every card agree with what it says, in the fewest skips."</p>
  </header>
}
