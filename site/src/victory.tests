import test_tabs { css, open_tab, role, wait }
import ./helpers { is_won, ride, shade_button, skips, step_through, values }

with test_tabs

test "one skip at the right moment wins three stars, and the lamp stops" {
  tab = open_tab("/")
  expect tab.texts(css("#par")) == ["1"]
  ride(tab, "-")
  expect not is_won(tab) and tab.is_visible(shade_button)
  ride(tab, "o")
  expect is_won(tab) and values(tab) == "TFF" and tab.texts(css(".tally")) == ["3/3"]
  expect tab.is_visible("Settled in 1 skip") and tab.is_visible(role(:img, "3 of 3 stars"))
  expect tab.is_visible("That’s par. Nobody can do it in fewer.") and tab.count(css(".over")) == 0

  tab.key_down("space")
  wait(5s)
  expect is_won(tab) and skips(tab) == "1"
}

test "every card passed in the shade counts, and a sloppy win is told the par" {
  tab = open_tab("/")
  ride(tab, "----o")
  expect skips(tab) == "4" and tab.count(css("#skips.over")) == 1
  expect tab.is_visible("Settled in 4 skips") and tab.is_visible(role(:img, "1 of 3 stars"))
  expect tab.is_visible("Every card agrees, but it can be done in 1.")
}

test "playing again starts the same ring afresh" {
  tab = open_tab("/")
  ride(tab, "-o")
  expect tab.is_disabled("Play again")
  wait(1s)
  tab.click("Play again")
  expect not is_won(tab) and skips(tab) == "0" and values(tab) == "TTF"
  ride(tab, "o")
  expect values(tab) == "FTF"
}

test "sharing copies the score, and a link to the same ring" {
  (row, score) = each(
    ("-o", "1 skip (par 1) ★★★"),
    ("o-ooooo-o", "2 skips (par 1) ★★"),
    ("----o", "4 skips (par 1) ★"),
  )
  tab = open_tab("/")
  step_through(tab, row)
  wait(1s)
  tab.click("Share")
  expect tab.is_visible("Copied your score and a link to this ring.")
  lines = (tab.copied() else "").lines()
  expect lines[0] == "The Liars’ Carousel, A Small Quarrel: settled in {score}"
  expect lines[1].starts_with("http") and lines[1].ends_with("/?ring=tour-1")
}
