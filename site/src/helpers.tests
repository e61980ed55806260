import test_tabs { BrowserTab, css, role, wait }
import ./samples { beams_of }

pub const shade_button = "Hold to shade the lamp"

// What the cards show, as in "TTF".
pub fn values(tab: BrowserTab) -> Text {
  tab.texts(css(".placard .value")).map(value => if value == "true" { "T" } else { "F" }).join("")
}

pub fn next_card(tab: BrowserTab) -> Text { text_of(tab, ".next .heading .name") }

// Waits until the running lamp has reached this many more cards.
pub fn wait_for_visits(tab: BrowserTab, count: Int) {
  for _ in 0..count {
    awaited = next_card(tab)
    expect test_tabs.becomes_true(4s, () => next_card(tab) != awaited)
  }
}

pub fn is_shaded(tab: BrowserTab) -> Bool { tab.count(css(".lamp.shaded")) == 1 }

// Plays a row such as "llsl" against the running lamp, holding Space for each skip.
pub fn ride(tab: BrowserTab, row: Str) {
  for beam in beams_of(row) {
    if beam == :shaded { tab.key_down("space") }
    wait_for_visits(tab, 1)
    if beam == :shaded { tab.key_up("space") }
  }
}

pub fn skips(tab: BrowserTab) -> Text { text_of(tab, "#skips") }

pub fn is_won(tab: BrowserTab) -> Bool { tab.count(css(".victory")) == 1 }

// Plays a row such as "llsl" a card at a time, with the Light and Skip buttons.
pub fn step_through(tab: BrowserTab, row: Str) {
  for beam in beams_of(row) {
    tab.click(if beam == :shaded { "Skip" } else { "Light" })
  }
}

const named_keys: List<Text> = ["escape", "space", "left", "right"]

// Presses keys such as "slv escape u". Each word is a key's name, or else a row of letters.
pub fn press_keys(tab: BrowserTab, keys: Str) {
  for word in keys.split(' ') {
    if named_keys.has(word) {
      tab.press(word)
    } else {
      for letter in word.chars { tab.press("{letter}") }
    }
  }
}

pub fn text_of(tab: BrowserTab, selector: Str) -> Text { tab.texts(css(selector)).join("") }

pub fn title(tab: BrowserTab) -> Text { text_of(tab, ".marquee h2") }

// Opens the dialog of rings, and picks one by its title.
pub fn pick(tab: BrowserTab, name: Str) {
  tab.click("Rings")
  tab.click(css(".stub b", text: name))
}

pub const picked_up = "Picked up where you left off."
pub const taken_up = "Another tab has played this ring since, so here’s that game instead."

pub fn pushed_out(names: Str) -> Text {
  "Only 20 other games are kept, so the oldest had to go: {names}."
}

// Opens a ring, and stops a running lamp before its first visit.
pub fn open_paused(code: Str) -> BrowserTab {
  tab = test_tabs.open_tab("/?ring={code}")
  if tab.is_visible("Pause") { tab.click("Pause") }
  tab
}

// Opens a ring on a screen of this size, with nothing moving. Buttons are larger under a finger.
pub fn open_sized(code: Str, width: Int, height: Int, has_touch: Bool) -> BrowserTab {
  tab = test_tabs.open_blank_tab()
  tab.set_reduced_motion(true)
  if has_touch { tab.add_touch_screen() }
  tab.resize(width, height)
  tab.visit("/?ring={code}")
  tab
}

pub fn notices(tab: BrowserTab) -> Int { tab.count(css(".toast")) }

// Reads the dialog of rings' list of unfinished games.
pub fn unfinished(tab: BrowserTab) -> List<Text> {
  tab.click("Rings")
  listed = tab.texts(css(".unfinished > *")).chunks(3).map(parts => parts.join(" "))
  expect tab.is_visible(css("h3", text: "Unfinished")) == not listed.is_empty()
  tab.click("Close")
  listed
}

// The stars of the win on the screen, which have to be both drawn and put into words.
pub fn stars_won(tab: BrowserTab) -> Int {
  drawn = tab.count(css(".award .earned"))
  expect tab.is_visible(role(:img, "{drawn} of 3 stars"))
  drawn
}

// The stars that Rings shows for each ring of the tour, which have to add up to the total there.
pub fn stars_in_rings(tab: BrowserTab) -> List<Int> {
  tab.click("Rings")
  drawn = List.filled_by(12, i => tab.count(css(".stub:nth-child({i + 1}) .earned")))
  expect text_of(tab, "#tour-stars") == "{drawn.sum()} of 36 stars"
  tab.click("Close")
  drawn
}

pub fn shows_a_win(tab: BrowserTab) -> Bool {
  tab.count(css(".victory, .stars, .confetti, .festive")) > 0 or tab.is_visible("Share")
}

// Plays a winning row on a ring, and waits until the win takes presses.
pub fn won(code: Str, row: Str) -> BrowserTab {
  tab = open_paused(code)
  step_through(tab, row)
  wait(1s)
  expect is_won(tab)
  tab
}

pub const review_early = "Review (counts as a hint)"
pub const agree = "Yes, drop"

// Plays a row on a ring, and opens its review.
pub fn reviewed(code: Str, row: Str) -> BrowserTab {
  tab = open_paused(code)
  step_through(tab, row)
  tab.press("v")
  tab
}

pub fn totals(tab: BrowserTab) -> Text { tab.texts(css(".totals dt, .totals dd")).join(" ") }

pub fn slips_listed(tab: BrowserTab) -> List<Text> {
  tab.texts(css(".slips tbody td")).chunks(4).map(cells => cells.join(" "))
}
