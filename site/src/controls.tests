import test_tabs { css, open_blank_tab, open_tab, wait }
import ./helpers {
  is_won, next_card, press_keys, ride, skips, stars_won, step_through, values, wait_for_visits,
}

with test_tabs

test "a paused lamp stays put, even in the shade, until it's run again" {
  tab = open_tab("/")
  tab.click("Pause")
  tab.key_down("space")
  wait(10s)
  expect tab.is_visible("Paused, so press Run")
  tab.key_up("space")
  expect values(tab) == "TTF" and skips(tab) == "0"

  // Space didn't press the button that had the focus.
  tab.click("Run")
  wait_for_visits(tab, 1)
  expect values(tab) == "FTF"
}

test "a ring can be won a card at a time, with no hurry" {
  tab = open_tab("/")
  step_through(tab, "s")
  wait(10s)
  expect next_card(tab) == "Blue" and skips(tab) == "1" and not is_won(tab)
  step_through(tab, "l")
  expect is_won(tab)
}

test "a card can't be lit while the shade is held" {
  tab = open_tab("/")
  tab.click("Pause")
  tab.key_down("space")
  expect tab.is_disabled("Light")
  tab.press("l")
  expect values(tab) == "TTF" and next_card(tab) == "Red"
}

test "undoing a skip gives it back, and waits just before that card" {
  tab = open_tab("/")
  expect tab.is_disabled("Undo skip")
  ride(tab, "lsl")
  expect values(tab) == "FTT"
  tab.click("Undo skip")
  wait(5s)
  expect values(tab) == "FTF" and next_card(tab) == "Blue" and skips(tab) == "0"
  expect tab.is_disabled("Undo skip")
}

test "going back stops at the start" {
  tab = open_tab("/")
  step_through(tab, "ll")
  tab.click("Back")
  expect values(tab) == "FTF" and next_card(tab) == "Blue"
  tab.press("b")
  tab.press("b")
  expect values(tab) == "TTF" and next_card(tab) == "Red" and tab.is_disabled("Back")
}

test "each key does what its button does" {
  tab = open_tab("/")
  press_keys(tab, "lss")
  expect values(tab) == "FTF" and skips(tab) == "2"
  tab.press("u")
  expect skips(tab) == "1" and next_card(tab) == "Gold"
  tab.press("r")
  expect values(tab) == "TTF" and skips(tab) == "0" and tab.is_visible("Run")
  tab.press("p")
  expect tab.is_visible("Pause")
}

test "a key that's held down skips just once" {
  tab = open_tab("/")
  tab.key_down("s")
  tab.key_repeat("s")
  expect skips(tab) == "1"
}

test "Light, Skip, Hint, Run and the shade do nothing to a won game" {
  tab = open_tab("/")
  step_through(tab, "sl")
  wait(each(0s, 1s))
  press_keys(tab, "lshp space")
  expect is_won(tab) and skips(tab) == "1" and stars_won(tab) == 3
}

test "the pace sets the time between cards, and is remembered" {
  (pace, gap) = each(("Slow", 2600ms), ("Steady", 1500ms), ("Brisk", 750ms))
  tab = open_tab("/")
  tab.click(pace)
  tab.reload()
  expect tab.texts(css(".pace [aria-pressed=true]")) == [pace]
  tab.click("Light")
  tab.click("Run")
  wait(gap - 100ms)
  expect next_card(tab) == "Blue"
  wait(200ms)
  expect next_card(tab) == "Gold"
}

test "the lamp starts paused for someone who prefers less motion" {
  tab = open_blank_tab()
  tab.set_reduced_motion(true)
  tab.visit("/")
  wait(5s)
  expect values(tab) == "TTF" and tab.is_visible("Run")
}
