import test_tabs { open_tab }
import ./helpers { is_won, step_through }

test "a game can be played with the music on" with test_tabs {
  tab = open_tab("/")
  expect tab.attribute("Music", "aria-pressed") == "false"
  tab.click("Music")
  expect tab.attribute("Music", "aria-pressed") == "true"
  step_through(tab, "llllllsl")
  expect is_won(tab)
}
