import test_tabs { css, open_tab }
import ./helpers { pick, text_of, values }

with test_tabs

test "clicking a card pencils in a guess, and doesn't turn the card" {
  tab = open_tab("/")
  tab.click("Pause")
  for guess in ["ends true?", "ends false?", ""] {
    tab.click(css("#gold button"))
    expect text_of(tab, "#gold .guess") == guess and values(tab) == "TTF"
  }
}

test "a guess that the other guesses rule out says so" {
  tab = open_tab("/")
  tab.click(css("#blue button"))
  tab.click(css("#red button"))
  expect tab.texts(css(".guess")) == ["true won’t fit", "ends true?"]

  // With Red lying, Blue's neighbors can't both be right, whatever Gold is.
  tab.click(css("#red button"))
  expect tab.texts(css(".guess")) == ["ends false?", "true won’t fit"]
}

test "guesses outlast a restart, but stay with their ring" {
  tab = open_tab("/")
  tab.click(css("#red button"))
  tab.click("Restart")
  expect tab.count(css(".guess")) == 1
  pick(tab, "Bad Neighbors")
  expect tab.count(css(".guess")) == 0
}
