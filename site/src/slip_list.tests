import test_tabs { css }
import ./helpers { next_card, reviewed, skips, slips_listed, text_of, totals, values }
import ./samples { five_skip_win }

with test_tabs

test "each slip is listed with its lap, card, kind and cost, and choosing one goes before it" {
  tab = reviewed("tour-6", five_skip_win)
  expect slips_listed(tab) == ["2 Red wasted skip 1", "2 Blue missed skip 1"]
  expect text_of(tab, "#moment")
    == "Next, on lap 2, you skipped Red. That’s a wasted skip, costing 1."

  second = "Lap 2, Blue, a missed skip, costing 1"
  tab.press_in(second, "enter")
  expect values(tab) == "TTFTT" and next_card(tab) == "Blue" and skips(tab) == "2"
  expect tab.attribute(css(".slips [aria-current]"), "aria-label") == second
  expect text_of(tab, "#moment") == "Next, on lap 2, you lit Blue. That’s a missed skip, costing 1."

  tab.click("Step forward")
  expect text_of(tab, "#moment") == "Next, on lap 2, you lit Gold, which cost nothing."
  expect tab.count(css(".slips [aria-current]")) == 0
}

test "a slip that's taken back is no longer listed" {
  tab = reviewed("tour-12", "lllslllsl")
  expect slips_listed(tab) == ["2 Red missed skip 2"]
  expect totals(tab) == "Par 5 Slips 1 Lost 2 Best finish 7"
  for button in ["Close", "Back"] { tab.click(button) }

  tab.press("v")
  expect tab.is_visible("There are no slips.") and slips_listed(tab) == []
  expect totals(tab) == "Par 5 Slips 0 Lost 0 Best finish 5"
}

test "a game that has only been watched, or not begun, has no slips" {
  (row, words) = each(
    ("l".repeat(12), "Next, on lap 1, you lit Red, which cost nothing."),
    ("", "This is as far as you’ve played."),
  )
  tab = reviewed("tour-6", row)
  expect tab.is_visible("There are no slips.") and text_of(tab, "#moment") == words
}

test "the attribute that the table's opt-out fills holds only our own headings" {
  tab = reviewed("tour-6", five_skip_win)
  expect tab.count(css(".slips [data-label]")) == 8
  for heading in ["Lap", "Card", "Slip", "Cost"] {
    expect tab.count(css(".slips td[data-label={heading}]")) == 2
  }
}
