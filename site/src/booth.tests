import test_tabs { BrowserTab, css, open_tab, wait }
import ./helpers {
  is_won, next_card, open_paused, picked_up, skips, stars_won, step_through, text_of, title, values,
}

with test_tabs

test "a link opens the ring that it names" {
  tab = open_tab("/?ring=medium-7")
  expect title(tab) == "Medium Deal" and tab.is_visible("No. 7")
  expect values(tab) == "FTTTFF" and text_of(tab, "#par") == "2"
  expect tab.texts(css(".statement")) == [
    "Both my neighbors are right.",
    "If Teal is right, so is Gold.",
    "Exactly two of the others are right.",
    "Pink is right.",
    "Blue or Green is lying, or both are.",
    "Most of the others are lying.",
  ]
}

test "a broken link says so, and opens another ring" {
  tab = open_tab("/?ring=tour-99")
  expect tab.is_visible("That link doesn’t lead to a ring, so here’s another.")
  expect title(tab) == "A Small Quarrel" and tab.address() == "/?ring=tour-1"
}

test "on arrival, damaged scores are told first, then a broken link, and then a kept game" {
  tab = open_paused("tour-1")
  tab.press("s")
  tab.store(:local, "liars-carousel.records", "?", is_heard: false)
  tab.visit("/?ring=tour-99")

  // The newest notice is at the top.
  told = tab.texts(css(".toast")).reversed()
  expect told.size == 3
  for i, words in ["scores were damaged", "doesn’t lead to a ring", picked_up] {
    expect told[i].contains(words)
  }
}

test "a win leads on to the next ring, and Back returns" {
  tab = open_tab("/")
  step_through(tab, "sl")
  wait(1s)
  tab.press("enter")
  expect title(tab) == "Bad Neighbors" and tab.address() == "/?ring=tour-2"
  expect not is_won(tab) and skips(tab) == "0" and values(tab) == "FFTF"
  tab.back()
  expect title(tab) == "A Small Quarrel" and values(tab) == "TTF"
}

fn win_by_hints(tab: BrowserTab) {
  while not is_won(tab) {
    tab.press("h")
    step_through(tab, if text_of(tab, "#hint").starts_with("Skip") { "s" } else { "l" })
  }
}

test "winning a dealt ring leads on to another of its level" {
  tab = open_tab("/?ring=easy-0")
  win_by_hints(tab)
  wait(1s)
  tab.click("Next ring")
  expect title(tab) == "Easy Deal" and not is_won(tab)
  expect tab.address().starts_with("/?ring=easy-") and tab.address() != "/?ring=easy-0"

  // The win was saved under the ring that was won, and under no other.
  expect tab.count(css("#best")) == 0
  tab.back()
  expect text_of(tab, "#best") == "2"
}

test "the ring of the day leads on to a Hard Deal, and Back returns to its start" {
  tab = open_paused("day-2027-01-09")
  start = values(tab)
  win_by_hints(tab)
  expect skips(tab) == "3" and stars_won(tab) == 2
  wait(1s)
  tab.click("Next ring")
  expect title(tab) == "Hard Deal" and values(tab).size == 7 and text_of(tab, "#par") == "3"
  tab.back()
  expect title(tab) == "The Ring of the Day" and text_of(tab, "#best") == "3"
  expect values(tab) == start and next_card(tab) == "Red" and tab.count(css(".mark")) == 0
}
