import test_tabs { css, open_tab, role, wait }
import ./helpers { next_card, pick, skips, stars_in_rings, stars_won, step_through, text_of }

with test_tabs

test "the forecast says what the light will do" {
  tab = open_tab("/")
  expect text_of(tab, "#forecast") == "Red’s statement is false, so if lit it will flip to false."
  step_through(tab, "ss")
  expect text_of(tab, "#forecast") == "Gold’s statement is false, so if lit it will stay false."
  step_through(tab, "lll")
  expect text_of(tab, "#forecast") == "Gold’s statement is true, so if lit it will flip to true."
}

test "a hint pauses the lamp, counts down, and goes once a skip is made" {
  tab = open_tab("/")
  step_through(tab, "l")
  tab.click("Run")
  tab.click("Hint")
  wait(5s)
  expect next_card(tab) == "Blue" and text_of(tab, "#hint") == "Light 1 more card, then skip Gold."
  step_through(tab, "l")
  expect text_of(tab, "#hint") == "Skip Gold now."
  step_through(tab, "s")
  expect tab.count(css("#hint")) == 0
  tab.click("Hint")
  expect text_of(tab, "#hint") == "No more skips are needed. Let the lamp run."
}

test "a hint says when par has been thrown away" {
  tab = open_tab("/")
  step_through(tab, "ls")
  tab.click("Hint")
  expect text_of(tab, "#hint").ends_with("Par is out of reach from here, but you can finish in 2.")
}

test "a hint counts every skip so far in the finish that it promises" {
  tab = open_tab("/")
  step_through(tab, "sss")
  tab.click("Hint")
  expect text_of(tab, "#hint")
    == "Skip Red now. Par is out of reach from here, but you can finish in 4."
  step_through(tab, "sl")
  expect tab.is_visible("Settled in 4 skips")
}

test "a dealt ring's tip makes its two promises" {
  tab = open_tab("/?ring={each("easy-0", "day-2027-01-09")}")
  expect tab.is_visible(
    "Just one pattern satisfies every card, and watching is free until your first skip."
  )
}

test "a hint costs the third star, but only for that try" {
  tab = open_tab("/")
  tab.click("Hint")
  step_through(tab, "s")
  tab.click("Undo skip")
  step_through(tab, "sl")
  expect stars_won(tab) == 2
  expect tab.is_visible("That’s par. Do it without a hint for the third star.")
  tab.press("r")
  step_through(tab, "sl")
  expect stars_won(tab) == 3
}

test "nothing short of a restart wins back the third star, on the screen or in the record" {
  tab = open_tab("/")
  step_through(tab, "ls")
  tab.click("Hint")
  match each("Back", "Undo skip", "Light", "Skip", "Run", "Brisk", "Rings", "How to play") {
    "Rings" => pick(tab, "A Small Quarrel")
    "How to play" => {
      tab.click(role(:button, "How to play"))
      tab.click("Close")
    }
    control => tab.click(control)
  }

  while not tab.is_disabled("Back") { tab.click("Back") }

  step_through(tab, "sl")
  expect skips(tab) == "1" and stars_won(tab) == 2
  expect stars_in_rings(tab).sum() == 2
}

test "a hint on one ring costs nothing on the next" {
  tab = open_tab("/?ring=tour-2")
  tab.click("Hint")
  pick(tab, "A Small Quarrel")
  step_through(tab, "sl")
  expect stars_won(tab) == 3
}
