import test_tabs { BrowserTab, css, open_tab, wait }
import ./helpers { is_shaded, next_card, open_paused, press_keys, skips, step_through, text_of }

with test_tabs

// The lamp's style reads "rotate: 90deg".
fn angle(tab: BrowserTab) -> F64 {
  (_, value) = (tab.attribute(css(".lamp"), "style") else "").cut(':')
  (number, _) = (value else "").cut('d')
  number.trim().to_float() else panic("the lamp's style has another form")
}

test "the lamp points at the card that it has just visited, and turns evenly toward the next" {
  tab = open_tab("/?ring=tour-2")
  step_through(tab, "ll")
  expect angle(tab) == 90.0 and tab.count(css("#blue .visit.lit")) == 1
  expect (tab.attribute(css("#blue"), "style") else "").contains("left: 85%")
  tab.click("Run")
  wait(750ms)
  expect 132.0 < angle(tab) <= 135.0
}

test "a review has a lamp of its own, and leaves the game's where it was" {
  tab = open_paused("tour-2")
  press_keys(tab, "ss")
  expect angle(tab) == 90.0
  press_keys(tab, "vwp")
  tab.set_frame_rate(10)
  expect test_tabs.becomes_true(1m, () => text_of(tab, ".tally") == "4/4")
  tab.press("escape")
  expect skips(tab) == "2" and next_card(tab) == "Gold" and angle(tab) == 90.0
  tab.press("b")
  expect angle(tab) == 27.0
}

test "no light falls on a skipped card" {
  tab = open_tab("/")
  step_through(tab, "s")
  expect is_shaded(tab)
  tab.click("Run")
  wait(300ms)
  expect is_shaded(tab)
  wait(300ms)
  expect not is_shaded(tab)
}
