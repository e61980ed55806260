// The buttons for playing a card at a time, and for taking moves back.
import icons
import ./buttons { Control, PaceRow, Toolbar }
import ./play

pub view Controls() {
  <Toolbar>
    <Control command={:step_back} icon={icons.step_back} label="Back"/>
    <Control
      command={:toggle_pause}
      icon={if play.is_paused { icons.play } else { icons.pause }}
      label={if play.is_paused { "Run" } else { "Pause" }}
    />
    <Control command={:light} icon={icons.lightbulb} label="Light"/>
    <Control command={:skip} icon={icons.lightbulb_off} label="Skip"/>
    <Control command={:undo_skip} icon={icons.undo_2} label="Undo skip"/>
    <Control command={:restart} icon={icons.rotate_ccw} label="Restart"/>
  </Toolbar>
  <PaceRow>
    <Control command={:hint} icon={icons.wand_sparkles} label="Hint"/>
  </PaceRow>
  <div class="row">
    <Control command={:review} icon={icons.history} label="Review (counts as a hint)"/>
  </div>
}
