import test_tabs { css, open_tab, wait }
import ./helpers {
  is_won, next_card, notices, open_paused, press_keys, ride, shade_button, shows_a_win, skips,
  stars_in_rings, stars_won, step_through, text_of, unfinished, values, wait_for_visits, won,
}
import ./samples { five_skip_win }

with test_tabs

test "one skip at the right moment wins three stars, and the lamp stops" {
  tab = open_tab("/")
  expect tab.texts(css("#par")) == ["1"]
  ride(tab, "s")
  expect not is_won(tab) and tab.is_visible(shade_button)
  ride(tab, "l")
  expect is_won(tab) and values(tab) == "TFF" and tab.texts(css(".tally")) == ["3/3"]
  expect tab.is_visible("Settled in 1 skip") and stars_won(tab) == 3
  expect tab.is_visible("That’s par. Nobody can do it in fewer.") and tab.count(css(".over")) == 0

  tab.key_down("space")
  wait(5s)
  expect is_won(tab) and skips(tab) == "1"
}

test "every card passed in the shade counts, and a sloppy win is told the par" {
  tab = open_tab("/")
  ride(tab, "ssssl")
  expect skips(tab) == "4" and tab.count(css("#skips.over")) == 1
  expect tab.is_visible("Settled in 4 skips") and stars_won(tab) == 1
  expect tab.is_visible("Every card agrees, but it can be done in 1.")
}

test "playing again starts the same ring afresh" {
  tab = open_tab("/")
  ride(tab, "sl")
  expect tab.is_disabled("Play again")
  wait(1s)
  tab.click("Play again")
  expect not is_won(tab) and skips(tab) == "0" and values(tab) == "TTF"
  ride(tab, "l")
  expect values(tab) == "FTF"
}

test "sharing copies the score, and a link to the same ring" {
  (row, score) = each(
    ("sl", "1 skip (par 1) ★★★"),
    ("lslllllsl", "2 skips (par 1) ★★"),
    ("ssssl", "4 skips (par 1) ★"),
  )
  tab = open_tab("/")
  step_through(tab, row)
  wait(1s)
  tab.click("Share")
  expect tab.is_visible("Copied your score and a link to this ring.")
  lines = (tab.copied() else "").lines()
  expect lines[0] == "The Liars’ Carousel, A Small Quarrel: settled in {score}"
  expect lines[1].starts_with("http") and lines[1].ends_with("/?ring=tour-1")
}

test "Back and Undo skip wait as long as the win's other buttons" {
  tab = open_paused("tour-1")
  step_through(tab, "sl")
  buttons = ["Back", "Undo skip", "Play again"]
  wait(650ms)
  expect buttons.all(button => tab.is_disabled(button))
  wait(100ms)
  expect buttons.all(button => not tab.is_disabled(button))
}

test "Back takes back the winning visit, and the win stays in the records" {
  tab = won("tour-1", "sl")
  expect stars_won(tab) == 3 and tab.is_visible("Share") and tab.count(css(".confetti")) == 1
  tab.click("Back")
  expect values(tab) == "TTF" and next_card(tab) == "Blue" and text_of(tab, ".tally") == "1/3"
  expect skips(tab) == "1" and text_of(tab, "#best") == "1" and notices(tab) == 0
  expect not shows_a_win(tab)
  expect unfinished(tab) == ["Ring 1 of 12 A Small Quarrel 1 skip"]
    and stars_in_rings(tab).sum() == 3

  step_through(tab, "l")
  expect stars_won(tab) == 3 and unfinished(tab) == [] and tab.is_disabled("Back")
}

test "Undo skip reopens a win, which is kept, and can go further back to reach par" {
  tab = won("tour-6", five_skip_win)
  expect tab.is_visible("Settled in 5 skips") and stars_won(tab) == 2
  tab.click("Undo skip")
  for _ in 0..2 {
    expect values(tab) == "TTTTT" and next_card(tab) == "Green"
    expect skips(tab) == "4" and text_of(tab, "#best") == "5"
    tab.reload()
  }

  for _ in 0..3 { tab.click("Undo skip") }

  expect values(tab) == "TTFTT" and next_card(tab) == "Red" and skips(tab) == "1"
  step_through(tab, "lslsl")
  expect tab.is_visible("Settled in 3 skips")
    and stars_won(tab) == 3
    and text_of(tab, "#best") == "3"
}

test "a worse win after going back spoils no record" {
  tab = open_paused("tour-1")
  step_through(tab, "sl")
  tab.press("b")
  step_through(tab, "slsl")
  expect tab.is_visible("Settled in 3 skips") and stars_won(tab) == 2
  expect text_of(tab, "#best") == "1" and stars_in_rings(tab).sum() == 3
}

test "taking back a win doesn't forgive a hint" {
  tab = open_paused("tour-1")
  tab.click("Hint")
  step_through(tab, "sl")
  expect stars_won(tab) == 2
  wait(1s)
  tab.click("Back")
  step_through(tab, "l")
  expect stars_won(tab) == 2 and notices(tab) == 0
}

test "a win that's undone to its start is kept only if it has a guess" {
  tab = open_paused("tour-1")
  step_through(tab, "sl")
  tab.press("u")
  expect values(tab) == "TTF" and next_card(tab) == "Red" and tab.count(css(".mark")) == 0
  expect skips(tab) == "0" and text_of(tab, "#best") == "1" and unfinished(tab) == []

  tab.click(css("#red button"))
  step_through(tab, "sl")
  expect is_won(tab)
  tab.press("u")
  expect text_of(tab, "#red .guess") == "ends true?"
  expect unfinished(tab) == ["Ring 1 of 12 A Small Quarrel 0 skips"]
}

test "a win by the running lamp is taken back paused" {
  (key, next) = each(("b", "Blue"), ("u", "Red"))
  tab = open_paused("tour-1")
  for button in ["Skip", "Run"] { tab.click(button) }

  wait_for_visits(tab, 1)
  expect is_won(tab)
  tab.press(key)
  wait(10s)
  expect tab.is_visible("Run") and next_card(tab) == next
}

test "after a reload there's no win to take back" {
  tab = won("tour-1", "sl")
  tab.reload()
  tab.click("Pause")
  for key in ["b", "u"] {
    tab.press(key)
    expect values(tab) == "TTF" and next_card(tab) == "Red" and tab.count(css(".mark")) == 0
    expect skips(tab) == "0" and text_of(tab, "#best") == "1"
  }
}

test "a reviewed win that's taken back can reach par, but only playing again earns the third star" {
  tab = won("tour-1", "lslllllsl")
  press_keys(tab, "vw escape u")
  expect tab.texts(css(".toast")).any(notice => notice.contains("playing on counts as a hint"))
  expect tab.count(css("#hint")) == 0
  press_keys(tab, "ub")
  if each(true, false) { tab.reload() }
  step_through(tab, "sl")
  expect stars_won(tab) == 2 and text_of(tab, "#best") == "1" and stars_in_rings(tab).sum() == 2

  // The review of one try isn't held against the next.
  press_keys(tab, "v escape rslbl")
  expect stars_won(tab) == 3
}

test "taking back a reviewed win leaves its three stars in the records" {
  tab = won("tour-1", "sl")
  press_keys(tab, "v escape bl")
  expect stars_won(tab) == 2 and stars_in_rings(tab).sum() == 3
}

test "a win can be taken back when storage is full, and its record stands" {
  tab = won("tour-1", "sl")
  tab.set_storage_full(true)
  tab.click("Back")
  expect next_card(tab) == "Blue"
  expect tab.is_visible("There’s no room to keep this game, but you can play on.")
  tab.reload()
  expect skips(tab) == "0" and text_of(tab, "#best") == "1" and stars_in_rings(tab).sum() == 3
}
