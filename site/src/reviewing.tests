// Opening a review, moving about in it, and closing it.
import test_tabs { css, open_tab, wait }
import ./helpers {
  is_shaded, is_won, next_card, open_paused, pick, picked_up, press_keys, review_early, reviewed,
  ride, shows_a_win, skips, stars_won, step_through, text_of, title, totals, unfinished, values,
  wait_for_visits,
}
import ./samples { five_skip_win }

with test_tabs

test "a win over par is gone over from its first slip, and Close shows the win again" {
  tab = open_paused("tour-6")
  step_through(tab, five_skip_win)
  expect tab.is_visible("Settled in 5 skips") and stars_won(tab) == 2
  wait(1s)
  tab.click("Review")
  expect totals(tab) == "Par 3 Slips 2 Lost 2 Best finish 5" and text_of(tab, ".banner") == "Review"
  expect values(tab) == "TTFTT" and next_card(tab) == "Red" and skips(tab) == "1"
  expect text_of(tab, ".tally") == "3/5" and tab.count(css(".mark")) == 5
  expect not is_won(tab) and tab.count(css(".confetti, .festive")) == 0
  expect tab.is_disabled("Previous slip")

  tab.click("Next slip")
  expect values(tab) == "TTFTT" and next_card(tab) == "Blue" and skips(tab) == "2"
  expect tab.is_disabled("Next slip")
  tab.click("Previous slip")
  expect next_card(tab) == "Red" and skips(tab) == "1"

  tab.click("Close")
  expect tab.is_visible("Settled in 5 skips")
    and stars_won(tab) == 2
    and text_of(tab, "#best") == "5"
  expect tab.count(css(".banner")) == 0 and tab.count(css(".confetti")) == 1
}

test "a review before a win counts as a hint, even after a reload, and shows no hint's words" {
  tab = open_paused("tour-6")
  step_through(tab, "l".repeat(12))
  tab.click(review_early)
  expect values(tab) == "TFTFT" and next_card(tab) == "Red" and tab.count(css(".mark, #hint")) == 0
  if each(true, false) { tab.click("Close") }
  tab.reload()
  expect tab.is_visible(picked_up) and tab.count(css("#hint, .banner")) == 0
  expect next_card(tab) == "Gold" and skips(tab) == "0"
  step_through(tab, "llllllslsllsl")
  expect tab.is_visible("Settled in 3 skips") and stars_won(tab) == 2
}

test "a review after a win is free, and its last moment isn't a second win" {
  tab = reviewed("tour-1", "sl")
  expect tab.is_disabled("Step back") and tab.is_visible("There are no slips.")
  expect tab.is_visible("Play from here")
  for _ in 0..2 { tab.click("Step forward") }

  expect tab.is_disabled("Step forward") and values(tab) == "TFF"
  expect not shows_a_win(tab)
  expect not tab.is_visible("Play from here") and tab.is_disabled("Show the best way")
  tab.press("f")
  tab.click("Close")
  expect stars_won(tab) == 3 and unfinished(tab) == []
}

test "Restart forgives a review" {
  tab = open_paused("tour-1")
  tab.hover(review_early)
  wait(1s)
  tab.click(review_early)
  wait(1s)
  tab.press("escape")
  tab.click("Restart")
  step_through(tab, "sl")
  expect stars_won(tab) == 3
}

test "a review stops the lamp and lifts the shade, and the game comes back paused" {
  tab = open_tab("/?ring=tour-6")
  ride(tab, "ll")
  tab.key_down("space")
  tab.press("v")
  tab.key_repeat("space")
  wait(10s)
  expect not is_shaded(tab) and next_card(tab) == "Red"
  tab.press("escape")
  wait(10s)
  expect not is_shaded(tab) and next_card(tab) == "Gold" and tab.is_visible("Run")
}

test "looking at a win leaves the lamp running for the next try" {
  tab = open_tab("/")
  ride(tab, "sl")
  press_keys(tab, "v escape r")
  wait_for_visits(tab, 1)
}

test "the game's keys, its cards and choosing its ring do nothing to it in a review" {
  tab = open_paused("tour-1")
  tab.click(css("#red button"))
  step_through(tab, each("ss", "sslsl"))
  if not is_won(tab) { tab.click("Hint") }
  wait(1s)
  (before, kept) = (tab.screen(), tab.stored(:local, "liars-carousel.game.tour-1"))

  tab.press("v")
  press_keys(tab, "space plsbuhrv")
  tab.click(css("#blue button"))
  pick(tab, "A Small Quarrel")
  wait(5s)
  expect next_card(tab) == "Blue" and skips(tab) == "1" and tab.count(css("#hint")) == 0
  tab.press("escape")
  wait(1s)
  expect tab.screen() == before and tab.stored(:local, "liars-carousel.game.tour-1") == kept
}

test "the arrows step, even when they're held, and with Shift they go from slip to slip" {
  tab = reviewed("tour-1", "sssss")
  expect tab.is_focused("Step forward")
  for (key, count) in [("shift+right", 2), ("shift+right", 4), ("left", 3), ("shift+left", 2)] {
    tab.press(key)
    expect skips(tab) == "{count}"
  }

  tab.key_down("right")
  tab.key_repeat("right")
  expect skips(tab) == "4"
}

test "Escape in a dialog leaves the review open, and another ring closes it" {
  tab = reviewed("tour-6", "slsls")
  tab.click("Rings")
  tab.press("escape")
  expect tab.count(css(".banner")) == 1 and tab.count(css("dialog")) == 0
  pick(tab, "Mob Rule")
  expect title(tab) == "Mob Rule" and tab.count(css(".banner")) == 0
  tab.press("v")
  tab.back()
  expect skips(tab) == "3" and tab.count(css(".banner")) == 0
}
