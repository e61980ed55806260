import test_tabs { css, open_tab }
import ./helpers { step_through, text_of, title }

with test_tabs

test "a record improves, never gets worse, and outlasts a reload" {
  tab = open_tab("/")
  expect tab.count(css("#best")) == 0
  for (row, best) in [("----o", "4"), ("-o", "1"), ("----o", "1")] {
    tab.press("r")
    step_through(tab, row)
    expect text_of(tab, "#best") == best
  }

  tab.reload()
  expect title(tab) == "A Small Quarrel" and text_of(tab, "#best") == "1"
}

test "a hinted win can lower the best skips, but never takes a star away" {
  tab = open_tab("/")
  for (is_hinted, row, best, stars) in [
    (false, "----o", "4", 1), (true, "-o", "1", 2), (false, "-o", "1", 3), (true, "-o", "1", 3),
  ] {
    tab.press("r")
    if is_hinted { tab.press("h") }
    step_through(tab, row)
    tab.click("Rings")
    expect text_of(tab, "#best") == best and text_of(tab, "#tour-stars") == "{stars} of 36 stars"
    tab.click("Close")
  }
}

test "a return visit opens the first ring that hasn't been won" {
  step_through(open_tab("/"), "-o")
  expect title(open_tab("/")) == "Bad Neighbors"
}

test "wins in two tabs are both kept, and their stars add up" {
  (first, second) = (open_tab("/?ring=tour-1"), open_tab("/?ring=tour-2"))
  step_through(first, "----o")
  step_through(second, "o-o")
  first.click("Rings")
  expect text_of(first, "#tour-stars") == "4 of 36 stars"
  expect first.count(css(".stub:nth-child(1) .earned")) == 1
  expect first.count(css(".stub:nth-child(2) .earned")) == 3
}

test "damaged records don't stop the game" {
  tab = open_tab("/")
  tab.store(:local, "liars-carousel.records", `{"by_code":{"tour-1":{"skips":-1,"stars":9}}}`)
  tab.reload()
  step_through(tab, "-o")
  expect text_of(tab, "#best") == "1"
}
