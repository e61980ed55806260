// The player's choices, which the browser remembers.
import json { Json }
import storage

pub table Pace | label: Str | milliseconds_per_card: F64 {
  slow         | "Slow"     | 2600.0
  steady       | "Steady"   | 1500.0
  brisk        | "Brisk"    | 750.0
}

// A hidden tab gets no frames, so a long gap counts as a short one.
const longest_frame = 100.0

// How much of the way between two cards the lamp goes, in a frame that took this long.
pub fn Pace.travel(self, milliseconds: F64) -> F64 {
  min(milliseconds, longest_frame) / @milliseconds_per_card
}

data Settings is Json { pace: Pace = :steady }

live saved = storage.slot("liars-carousel.settings", Settings {})

pub live pace = @saved.value.pace

pub fn set_pace(chosen: Pace) { @saved.change(it => it.pace = chosen) }
