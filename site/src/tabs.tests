// Several tabs on one ring.
import test_tabs { css, wait }
import ./helpers {
  has_stars, is_won, next_card, notices, open_paused, press_keys, skips, taken_up, text_of,
}

with test_tabs

test "a forgotten tab takes up the newer game, and doesn't save over it" {
  first = open_paused("tour-6")
  first.press("s")
  second = open_paused("tour-6")
  press_keys(first, "sssh")
  wait(1s)
  expect skips(second) == "1" and not second.is_visible(taken_up)

  second.press("l")
  expect second.is_visible(taken_up)
  first.reload()
  for tab in [first, second] {
    expect skips(tab) == "4" and next_card(tab) == "Pink" and tab.count(css("#hint")) == 1
    expect tab.is_visible("Run")
  }

  second.press("l")
  expect next_card(second) == "Red"
}

test "a tab's first skip doesn't save over another's hint" {
  (first, second) = (open_paused("tour-1"), open_paused("tour-1"))
  first.press("h")
  second.press("s")
  expect skips(second) == "0" and next_card(second) == "Red" and notices(second) == 1
  expect text_of(second, "#hint") == "Skip Red now."
  press_keys(second, "sl")
  expect is_won(second) and has_stars(second, 2)
}

test "a running lamp stops at another tab's game, and play goes on once that game has gone" {
  first = open_paused("tour-6")
  first.press("s")
  second = open_paused("tour-6")
  first.press("s")
  second.click("Run")
  wait(500ms)
  expect skips(second) == "1"
  wait(3s)
  expect skips(second) == "2" and next_card(second) == "Gold" and second.is_visible("Run")

  first.click("Restart")
  second.press("l")
  expect skips(second) == "2" and next_card(second) == "Green"
}
