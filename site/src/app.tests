import test_tabs { css, open_tab, wait }
import ./helpers { stars_won }

with test_tabs

test "the first ring is dealt" {
  tab = open_tab("/")
  expect tab.texts(css(".statement"))
    == ["Blue is lying.", "Both my neighbors are right.", "Red is lying."]
  expect tab.texts(css(".value")) == ["true", "true", "false"]
  expect tab.texts(css(".standing")) == ["disagrees", "disagrees", "agrees"]
  expect tab.texts(css(".tally")) == ["1/3"]
}

test "the README's example wins, wherever the lamp has got to and however slowly it's typed" {
  tab = open_tab("/?ring=tour-1")
  tab.set_frame_rate(10)
  wait(each(0s, 2s, 7s))
  for key in ["l", "r", "s", "l"] {
    tab.press(key)
    wait(3s)
  }

  expect stars_won(tab) == 3 and tab.is_visible("Settled in 1 skip")
  expect tab.is_visible("That’s par. Nobody can do it in fewer.")
}
