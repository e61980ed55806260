import test_tabs { css, open_tab }

with test_tabs

test "pointing at a card draws a thread to each card that it speaks of" {
  tab = open_tab("/?ring=tour-2")
  tab.hover(css("#gold button"))
  expect tab.count(css(".thread")) == 1
  expect tab.attribute(css(".thread.color-red"), "d") == "M 0.0 350.0 Q 0.0 0.0 0.0 -350.0"
  tab.hover(css("#red button"))
  expect tab.count(css(".thread")) == 2
    and tab.count(css(".thread.color-blue, .thread.color-green")) == 2
  tab.hover(css("h1"))
  expect tab.count(css(".thread")) == 0
}
