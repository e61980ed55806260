// The buttons for playing a card at a time, and for taking moves back.
import icons { Icon }
import ./commands { Command }
import ./play
import ./settings { Pace }

pub view Controls() {
  <Toolbar>
    <Control command={:step_back} icon={icons.step_back} label="Back"/>
    <Control
      command={:toggle_pause}
      icon={if play.is_paused { icons.play } else { icons.pause }}
      label={if play.is_paused { "Run" } else { "Pause" }}
    />
    <Control command={:light} icon={icons.lightbulb} label="Light"/>
    <Control command={:skip} icon={icons.lightbulb_off} label="Skip"/>
    <Control command={:undo_skip} icon={icons.undo_2} label="Undo skip"/>
    <Control command={:restart} icon={icons.rotate_ccw} label="Restart"/>
  </Toolbar>
  <PaceRow>
    <Control command={:hint} icon={icons.wand_sparkles} label="Hint"/>
  </PaceRow>
  <div class="row">
    <Control command={:review} icon={icons.history} label="Review (counts as a hint)"/>
  </div>
}

pub view PaceRow(children: view() = view() {}) {
  <div class="row pace">
    <span id="pace-label">"Pace"</span>
    <div class="segmented" role="group" aria-labelledby="pace-label">
      for pace in Pace.all {
        <button
          class="small"
          aria-pressed={pace == settings.pace}
          on.click={settings.set_pace(pace)}
        >
          {pace.label}
        </button>
      }
    </div>
    children()
  </div>
}

// A row of equal buttons, each with its icon above its label.
pub view Toolbar(children: view(), ...div) {<div class="controls" ...>children()</div>}

pub view Control(command: Command, icon: icons.Drawing, label: Str, ...button) {
  <button
    class.primary={command == :toggle_pause and play.is_paused}
    // In a review, a tooltip would take the Escape that's meant to close it.
    data-tip={if not command.is_in_review { command.label }}
    data-tip-keys={command.key.upper_ascii()}
    // A button that was really disabled could lose the focus, and the release of Space with it.
    aria-disabled={not commands.is_available(command)}
    on.click={commands.run(command)}
    ...
  >
    <Icon name={icon}/>
    {label}
  </button>
}
