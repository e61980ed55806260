import test_tabs { css, open_tab }

with test_tabs

test "the first ring is dealt" {
  tab = open_tab("/")
  expect tab.texts(css(".statement"))
    == ["Blue is lying.", "Both my neighbors are right.", "Red is lying."]
  expect tab.texts(css(".value")) == ["true", "true", "false"]
  expect tab.texts(css(".standing")) == ["disagrees", "disagrees", "agrees"]
  expect tab.texts(css(".tally")) == ["1/3"]
}
