// Leaving a game, and coming back to it.
import test_tabs { BrowserTab, css, open_tab, wait }
import ./helpers {
  is_shaded, is_won, next_card, notices, open_paused, pick, picked_up, ride, skips, stars_won,
  step_through, text_of, title, unfinished, values, wait_for_visits,
}

with test_tabs

fn guesses(tab: BrowserTab) -> List<Text> { tab.texts(css(".guess")) }

test "a reload brings the game back paused, with its guesses and its earlier visits" {
  tab = open_paused("tour-6")
  step_through(tab, "llslll")
  tab.click(css("#blue button"))
  tab.reload()
  expect tab.is_visible(picked_up)
  for _ in 0..2 {
    expect values(tab) == "FFTFT" and next_card(tab) == "Blue" and skips(tab) == "1"
    expect text_of(tab, "#blue .guess") == "ends true?" and guesses(tab).size == 1
    expect tab.count(css(".mark")) == 6 and tab.count(css(".mark .cross")) == 1
    wait(10s)
  }

  expect notices(tab) == 0 and tab.count(css("#best")) == 0
  tab.click("Undo skip")
  expect skips(tab) == "0" and next_card(tab) == "Gold"
  tab.click("Light")
  expect text_of(tab, "#gold .value") == "false"
}

test "a hint comes back showing, and counts until the ring is played again" {
  tab = open_paused("tour-1")
  tab.click("Hint")
  tab.reload()
  expect text_of(tab, "#hint") == "Skip Red now."
  step_through(tab, "sl")
  expect tab.is_visible("Settled in 1 skip") and stars_won(tab) == 2
  wait(1s)
  tab.click("Play again")
  step_through(tab, "sl")
  expect stars_won(tab) == 3
}

test "a hint that has been used comes back hidden, and still counts" {
  tab = open_paused("tour-1")
  for button in ["Hint", "Skip", "Undo skip"] { tab.click(button) }

  tab.reload()
  expect tab.count(css("#hint")) == 0 and skips(tab) == "0"
  step_through(tab, "sl")
  expect stars_won(tab) == 2
}

test "a game that has only been watched isn't kept" {
  tab = open_paused("tour-6")
  step_through(tab, "llll")
  tab.reload()
  expect values(tab) == "TFTFT" and next_card(tab) == "Red" and notices(tab) == 0
  wait_for_visits(tab, 1)
  expect tab.stored_keys(:local) == [] and unfinished(tab) == []
}

test "the running lamp's visits are kept, and the game comes back with the shade up" {
  tab = open_tab("/?ring=tour-6")
  ride(tab, "lsl")
  left = values(tab)
  pick(tab, "Mob Rule")
  tab.key_down("space")
  expect is_shaded(tab)
  tab.back()
  wait(10s)
  expect values(tab) == left and next_card(tab) == "Green" and skips(tab) == "1"
  expect not is_shaded(tab) and tab.is_visible("Run")
}

test "the pause on coming back lasts into the next ring" {
  tab = open_tab("/?ring=tour-6")
  tab.press("s")
  tab.reload()
  pick(tab, "Bad Neighbors")
  wait(5s)
  expect tab.is_visible("Run") and next_card(tab) == "Red" and skips(tab) == "0"
}

test "each ring keeps its own game, through Back and Forward" {
  tab = open_paused("tour-6")
  tab.click("Skip")
  pick(tab, "A Small Quarrel")
  for _ in 0..2 { tab.click(css("#red button")) }

  tab.back()
  expect title(tab) == "Pointing Fingers" and skips(tab) == "1" and next_card(tab) == "Blue"
  expect guesses(tab) == []
  tab.forward()
  expect title(tab) == "A Small Quarrel" and text_of(tab, "#red .guess") == "ends false?"
  expect unfinished(tab)
    == ["Ring 1 of 12 A Small Quarrel 0 skips", "Ring 6 of 12 Pointing Fingers 1 skip"]
}

test "Next ring, and an address that names no ring, pick up a kept game too" {
  step_through(open_paused("tour-2"), "s")
  tab = open_tab("/")
  expect title(tab) == "A Small Quarrel" and skips(tab) == "0"
  step_through(tab, "sl")
  wait(1s)
  tab.click("Next ring")
  for each_tab in [tab, open_tab("/")] {
    expect title(each_tab) == "Bad Neighbors" and skips(each_tab) == "1"
    expect each_tab.is_visible(picked_up)
  }
}

test "a win ends the kept game, guesses and all" {
  tab = open_paused("tour-6")
  tab.click(css("#blue button"))
  step_through(tab, "sls")
  tab.reload()
  step_through(tab, "llllsl")
  expect tab.is_visible("Settled in 3 skips") and stars_won(tab) == 3
  tab.click(css("#red button"))
  tab.reload()
  expect values(tab) == "TFTFT" and next_card(tab) == "Red" and not is_won(tab)
  expect guesses(tab) == [] and text_of(tab, "#best") == "3" and notices(tab) == 0
  expect unfinished(tab) == []
}

test "taking back the last skip, hint or guess ends the kept game" {
  steps: List<Text> = each(
    ["Skip", "Back"],
    ["Light", "Skip", "Undo skip"],
    ["Skip", "Hint", "Restart"],
    [css("#red button"), css("#red button"), css("#red button")],
  )
  tab = open_paused("tour-6")
  for step in steps { tab.click(step) }

  tab.reload()
  expect notices(tab) == 0 and next_card(tab) == "Red" and tab.is_visible("Pause")
}

test "a restart keeps the guesses, and nothing else" {
  tab = open_paused("tour-6")
  for step in [css("#blue button"), "Skip", "Hint", "Restart"] { tab.click(step) }

  tab.reload()
  expect guesses(tab) == ["ends true?"] and skips(tab) == "0" and next_card(tab) == "Red"
  expect tab.count(css("#hint")) == 0
}
