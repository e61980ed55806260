import test_tabs { BrowserTab, css, open_tab }
import ./helpers { reviewed, step_through, text_of }

with test_tabs

// Reads the mark that's drawn in a column and a row, as "T", "F", "Tx" for a skip, or "" for none.
fn mark_at(tab: BrowserTab, column: Int, row: Int) -> Text {
  place = ".mark[transform='translate({52 + 26 * column} {16 + 16 * row})']"
  [("T", ".shows-true"), ("F", ".shows-false"), ("x", " .cross")]
    .filter(((_, part)) => tab.count(css("{place}{part}")) == 1)
    .map(((letter, _)) => letter)
    .join("")
}

fn lap_marks(tab: BrowserTab, column: Int) -> List<Text> {
  List.filled_by(3, row => mark_at(tab, column, row))
}

test "each visit leaves a mark in its lap and its card's row" {
  tab = open_tab("/")
  expect tab.texts(css(".ledger .name")) == ["Red", "Blue", "Gold"]
  expect tab.count(css(".mark")) == 0
  step_through(tab, "lsls")
  expect lap_marks(tab, 0) == ["F", "Tx", "T"] and lap_marks(tab, 1) == ["Fx", "", ""]
  expect tab.attribute(css(".cursor"), "x") == "80" and tab.attribute(css(".cursor"), "y") == "34"
  tab.click("Undo skip")
  expect lap_marks(tab, 1) == ["", "", ""]
}

test "old laps slide off the left" {
  tab = open_tab("/")
  step_through(tab, "l".repeat(37))
  laps = tab.texts(css(".lap"))
  expect laps.first() == "2" and laps.last() == "13" and tab.count(css(".mark")) == 34
  expect lap_marks(tab, 0) == ["T", "T", "F"] and lap_marks(tab, 11) == ["F", "", ""]
}

test "a circle is pointed out when it closes, until a skip breaks it" {
  tab = open_tab("/")
  step_through(tab, "lllll")
  expect tab.count(css("#circle")) == 0
  step_through(tab, "l")
  expect text_of(tab, "#circle") == "Full circle! Left alone, this repeats every 2 laps forever."
  step_through(tab, "s")
  expect tab.count(css("#circle")) == 0
}

// The column and the row of each slip's flag.
fn flags(tab: BrowserTab) -> List<(Int, Int)> {
  places = List.filled_by(12 * 3, i => (i / 3, i % 3)).filter(((column, row)) => {
    tab.count(css(".slip[transform='translate({52 + 26 * column} {16 + 16 * row})']")) == 1
  })

  expect places.size == tab.count(css(".slip"))
  places
}

test "only a review marks the slips, up to the moment shown and its next visit" {
  tab = reviewed("tour-1", "sssss")
  expect flags(tab) == [(0, 1)] and lap_marks(tab, 0) == ["Tx", "", ""]
  for _ in 0..2 { tab.click("Step forward") }

  expect flags(tab) == [(0, 1), (0, 2)]
  tab.click("Step forward")
  expect flags(tab) == [(0, 1), (0, 2), (1, 1)]
  tab.click("Close")
  expect flags(tab) == [] and tab.count(css(".mark")) == 5
}

test "a slip's flag slides off the left with its lap" {
  set_time_limit(120s)
  tab = reviewed("tour-1", "ls" + "l".repeat(34))
  for _ in 0..34 { tab.press("right") }

  expect flags(tab).has((0, 1))
  early = flags(tab)
  tab.press("right")
  expect flags(tab) == early.filter(it => it.0 > 0).map(it => (it.0 - 1, it.1))
}
