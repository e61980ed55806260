// The parts that the game's controls and a review's panel are both made of.
import icons { Icon }
import ./commands { Command }
import ./play
import ./settings { Pace }

pub view PaceRow(children: view() = view() {}) {
  <div class="row pace">
    <span id="pace-label">"Pace"</span>
    <div class="segmented" role="group" aria-labelledby="pace-label">
      for pace in Pace.all {
        <button
          class="small"
          aria-pressed={pace == settings.pace}
          on.click={settings.set_pace(pace)}
        >
          {pace.label}
        </button>
      }
    </div>
    children()
  </div>
}

// A row of equal buttons, each with its icon above its label.
pub view Toolbar(children: view(), ...div) {<div class="controls" ...>children()</div>}

pub view Control(command: Command, icon: icons.Drawing, label: Str, ...button) {
  <button
    class.primary={command == :toggle_pause and play.is_paused}
    // In a review, a tooltip would take the Escape that's meant to close it.
    data-tip={if command.mode == :playing { command.label }}
    data-tip-keys={command.key.upper_ascii()}
    // A button that was really disabled could lose the focus, and the release of Space with it.
    aria-disabled={not commands.is_available(command)}
    on.click={commands.run(command)}
    ...
  >
    <Icon name={icon}/>
    {label}
  </button>
}
