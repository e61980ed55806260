import test_tabs { css, open_tab, wait }
import ./helpers { is_won, skips, step_through, text_of, title, values }

with test_tabs

test "a link opens the ring that it names" {
  tab = open_tab("/?ring=medium-7")
  expect title(tab) == "Medium Deal" and tab.is_visible("No. 7")
  expect values(tab) == "FTTTFF" and text_of(tab, "#par") == "2"
  expect tab.texts(css(".statement")) == [
    "Both my neighbors are right.",
    "If Teal is right, so is Gold.",
    "Exactly two of the others are right.",
    "Pink is right.",
    "Blue or Green is lying, or both are.",
    "Most of the others are lying.",
  ]
}

test "a broken link says so, and opens another ring" {
  tab = open_tab("/?ring=tour-99")
  expect tab.is_visible("That link doesn’t lead to a ring, so here’s another.")
  expect title(tab) == "A Small Quarrel" and tab.address() == "/?ring=tour-1"
}

test "a win leads on to the next ring, and Back returns" {
  tab = open_tab("/")
  step_through(tab, "-o")
  wait(1s)
  tab.press("enter")
  expect title(tab) == "Bad Neighbors" and tab.address() == "/?ring=tour-2"
  expect not is_won(tab) and skips(tab) == "0" and values(tab) == "FFTF"
  tab.back()
  expect title(tab) == "A Small Quarrel" and values(tab) == "TTF"
}

test "winning a dealt ring leads on to another of its level" {
  tab = open_tab("/?ring=easy-0")
  while not is_won(tab) {
    tab.press("h")
    step_through(tab, if text_of(tab, "#hint").starts_with("Skip") { "-" } else { "o" })
  }

  wait(1s)
  tab.click("Next ring")
  expect title(tab) == "Easy Deal" and not is_won(tab)
  expect tab.address().starts_with("/?ring=easy-") and tab.address() != "/?ring=easy-0"

  // The win was saved under the ring that was won, and under no other.
  expect tab.count(css("#best")) == 0
  tab.back()
  expect text_of(tab, "#best") == "2"
}
