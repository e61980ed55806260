import test_tabs { css, open_tab, role, wait }
import ./helpers { next_card, wait_for_visits }

test "the help lists the keys, and the lamp waits until it's closed" with test_tabs {
  tab = open_tab("/")
  tab.click(role(:button, "How to play"))
  expect tab.is_visible("Undo the last skip")
  expect tab.has_text(css("dialog"), "An unfinished game is kept")
  wait(5s)
  expect next_card(tab) == "Red"
  tab.click("Close")
  wait_for_visits(tab, 1)
  expect tab.count(css("dialog")) == 0 and next_card(tab) == "Blue"
}

test "the help explains a review, its price and its keys" with test_tabs {
  tab = open_tab("/")
  tab.click(role(:button, "How to play"))
  expect tab.has_text(css("dialog"), "Before a win, a review counts as a hint")
  expect tab.is_visible("Review (a hint, until you’ve won)")
    and tab.is_visible("Go to the next slip")
}

test "the help says that a win can be taken back, and when that costs a review" with test_tabs {
  tab = open_tab("/")
  tab.click(role(:button, "How to play"))
  expect tab.has_text(css("dialog"), "A win can be taken back with Back or Undo skip")
  expect tab.has_text(css("dialog"), "After a win it’s free, unless you then take that win back.")
}
