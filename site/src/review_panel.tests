// Following the best way, and playing on from a review.
import test_tabs { BrowserTab, css, open_tab, wait }
import ./helpers {
  agree, is_shaded, is_won, next_card, open_paused, press_keys, reviewed, ride, shows_a_win, skips,
  slips_listed, stars_in_rings, stars_won, step_through, text_of, totals, unfinished, values,
}
import ./samples { five_skip_win }

with test_tabs

// Steps to the end, and gives the visits as a row such as "llsl".
fn step_to_end(tab: BrowserTab) -> Text {
  var row = ""
  while not tab.is_disabled("Step forward") {
    (before, words) = (skips(tab), text_of(tab, "#moment"))
    card = next_card(tab)
    tab.click("Step forward")
    is_skip = skips(tab) != before
    expect words
      == "Next, the best way {if is_skip { "skips" } else { "lights" }} {card}. This isn’t your game."
    row.add(if is_skip { "s" } else { "l" })
  }

  row
}

test "the best way's end is no win, and leaving it returns to where it began" {
  tab = open_paused("tour-1")
  step_through(tab, "sslsl")
  expect tab.is_visible("Settled in 3 skips") and shows_a_win(tab)
  tab.press("v")
  expect slips_listed(tab) == ["1 Blue wasted skip 2"]
  tab.click("Show the best way")
  expect text_of(tab, ".banner") == "Best way, not your game"
  expect step_to_end(tab) == "l"
  expect values(tab) == "TFF" and text_of(tab, ".tally") == "3/3" and skips(tab) == "1"
  expect not shows_a_win(tab) and tab.count(css(".slip")) == 0
  expect tab.count(css(".mark")) == 2 and tab.count(css(".mark .best-way")) == 1
  expect text_of(tab, "#moment") == "The best way ends here, in 1 skip. This isn’t your game."

  tab.click("Leave the best way")
  expect values(tab) == "TTF" and next_card(tab) == "Blue" and text_of(tab, ".banner") == "Review"
  tab.reload()
  expect text_of(tab, "#best") == "3" and unfinished(tab) == []
}

test "the best way takes light first on a tie, and the game is untouched by any of it" {
  tab = reviewed("tour-6", "slsls")
  expect totals(tab) == "Par 3 Slips 1 Lost 3 Best finish 6"
  expect slips_listed(tab) == ["1 Pink wasted skip 3"]
  tab.click("Step forward")
  tab.click("Show the best way")
  expect step_to_end(tab) == "lssllllsl" and values(tab) == "TTTTF" and skips(tab) == "6"
  tab.click("Leave the best way")
  press_keys(tab, "space shr")
  tab.click(css("#blue button"))
  expect text_of(tab, ".banner") == "Review"
  tab.click("Close")
  expect skips(tab) == "3" and values(tab) == "TTTFT" and next_card(tab) == "Red"
  expect tab.count(css(".guess, #hint, #best")) == 0
}

test "the best way runs at the chosen pace, works its own shade, and stops at its end" {
  (pace, gap) = each(("Slow", 2600ms), ("Brisk", 750ms))
  tab = reviewed("tour-6", "")
  tab.press("w")
  tab.click(pace)
  wait(5s)
  expect next_card(tab) == "Red"
  tab.click("Step forward")
  tab.click("Run")
  wait(gap - 100ms)
  expect next_card(tab) == "Blue" and not is_shaded(tab)
  wait(200ms)
  expect next_card(tab) == "Gold"
  wait(gap - 200ms)
  expect next_card(tab) == "Gold" and is_shaded(tab)

  tab.set_frame_rate(10)
  wait(gap * 9)
  expect skips(tab) == "3" and text_of(tab, ".tally") == "5/5" and tab.is_disabled("Run")
  expect not shows_a_win(tab) and tab.count(css("#best")) == 0
  tab.press("escape")
  expect skips(tab) == "0" and not is_won(tab)
}

test "a running best way waits for a pause, a step or a dialog, and goes no further back than it began" {
  set_time_limit(120s)
  tab = reviewed("tour-6", "slsls")
  press_keys(tab, "wp")
  wait(100ms)
  match each(0, 1, 2) {
    0 => tab.click("Pause")
    1 => press_keys(tab, "right left left")
    else => tab.click("Rings")
  }

  wait(5s)
  expect next_card(tab) == "Pink" and text_of(tab, ".banner") == "Best way, not your game"
}

test "choosing a slip leaves the best way, and a review that's opened again isn't running" {
  tab = reviewed("tour-6", "slsls")
  press_keys(tab, "left wp")
  if each(true, false) {
    tab.click("Lap 1, Pink, a wasted skip, costing 3")
  } else {
    press_keys(tab, "escape v")
  }

  wait(5s)
  expect next_card(tab) == "Pink" and text_of(tab, ".banner") == "Review"
}

test "playing from before a slip can better Best, but only playing again earns the third star" {
  tab = reviewed("tour-6", five_skip_win)
  expect tab.is_visible("Playing from here counts as a hint.")
  tab.click("Play from here")
  for _ in 0..2 {
    wait(5s)
    expect values(tab) == "TTFTT" and next_card(tab) == "Red" and skips(tab) == "1"
    expect tab.is_visible("Run") and tab.count(css(".banner, #hint")) == 0
    tab.reload()
  }

  step_through(tab, "lslsl")
  expect tab.is_visible("Settled in 3 skips")
    and stars_won(tab) == 2
    and text_of(tab, "#best") == "3"
  wait(1s)
  tab.click("Play again")
  step_through(tab, "slsllllsl")
  expect stars_won(tab) == 3
}

test "playing from the start of a perfect win is paused, kept and a hint, and the record stands" {
  tab = open_tab("/")
  ride(tab, "sl")
  press_keys(tab, "vf")
  wait(5s)
  expect next_card(tab) == "Red" and unfinished(tab) == ["Ring 1 of 12 A Small Quarrel 0 skips"]
  step_through(tab, "sl")
  expect stars_won(tab) == 2
  expect stars_in_rings(tab).sum() == 3
}

test "playing from here keeps the guesses and puts a hint away, and isn't offered in the best way" {
  tab = open_paused("tour-6")
  for step in [css("#blue button"), "Skip", "Light", "Hint"] { tab.click(step) }

  expect tab.count(css("#hint")) == 1
  press_keys(tab, "v right w right f")
  expect not tab.is_visible("Play from here") and tab.is_visible("Leave the best way")
  tab.press("w")
  tab.click("Play from here")
  tab.click(agree)
  expect next_card(tab) == "Blue" and skips(tab) == "1" and tab.count(css("#hint")) == 0
  expect tab.texts(css("#blue .guess")) == ["ends true?"]
}
