import test_tabs { BrowserTab, css, open_tab, wait }
import ./helpers { is_shaded, step_through }

with test_tabs

// The lamp's style reads "rotate: 90deg".
fn angle(tab: BrowserTab) -> F64 {
  (_, value) = (tab.attribute(css(".lamp"), "style") else "").cut(':')
  (number, _) = (value else "").cut('d')
  number.trim().to_float() else panic("the lamp's style has another form")
}

test "the lamp points at the card that it has just visited, and turns evenly toward the next" {
  tab = open_tab("/?ring=tour-2")
  step_through(tab, "oo")
  expect angle(tab) == 90.0 and tab.count(css("#blue .visit.lit")) == 1
  expect (tab.attribute(css("#blue"), "style") else "").contains("left: 85%")
  tab.click("Run")
  wait(750ms)
  expect 132.0 < angle(tab) <= 135.0
}

test "no light falls on a skipped card" {
  tab = open_tab("/")
  step_through(tab, "-")
  expect is_shaded(tab)
  tab.click("Run")
  wait(300ms)
  expect is_shaded(tab)
  wait(300ms)
  expect not is_shaded(tab)
}
