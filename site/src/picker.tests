import test_tabs { css, open_blank_tab, open_tab, wait }
import time
import ./helpers {
  is_shaded, next_card, pick, skips, step_through, text_of, title, open_paused, picked_up,
  unfinished, wait_for_visits,
}

with test_tabs

test "the lamp waits while the dialog is open, and the shade doesn't stick" {
  tab = open_tab("/")
  tab.key_down("space")
  tab.click("Rings")
  tab.key_up("space")
  wait(10s)
  tab.press("s")
  expect next_card(tab) == "Red" and skips(tab) == "0"
  tab.press("escape")
  wait_for_visits(tab, 1)
  expect not is_shaded(tab) and skips(tab) == "0"
}

test "picking a ring leaves the last one's skips and hint behind" {
  tab = open_tab("/")
  step_through(tab, "ls")
  tab.click("Hint")
  pick(tab, "Mob Rule")
  expect title(tab) == "Mob Rule" and tab.count(css("dialog")) == 0
  expect skips(tab) == "0" and text_of(tab, "#par") == "3" and tab.count(css("#hint")) == 0
}

test "each level deals what its button says, and a reload deals it again" {
  (level, size, par) = each(("Easy", 4, 2), ("Medium", 6, 2), ("Hard", 7, 3), ("Fiendish", 8, 4))
  tab = open_tab("/")
  tab.click("Rings")
  expect text_of(tab, ".stub[aria-label={level}] small") == "{size} cards, par {par}"
  tab.click(level)
  dealt = tab.texts(css(".statement"))
  expect dealt.size == size and text_of(tab, "#par") == "{par}"
  tab.reload()
  expect tab.texts(css(".statement")) == dealt
}

test "two people get the same ring of the day" {
  (mine, theirs) = (open_tab("/"), open_tab("/", browser: "phone"))
  for tab in [mine, theirs] { pick(tab, "The Ring of the Day") }

  expect mine.address() == "/?ring=day-{time.date(Clock.now())}"
  expect mine.texts(css(".statement")) == theirs.texts(css(".statement"))
}

test "picking the ring that's already open keeps a game in progress, and restarts a won one" {
  tab = open_tab("/")
  step_through(tab, "s")
  pick(tab, "A Small Quarrel")
  expect skips(tab) == "1"
  step_through(tab, "l")
  pick(tab, "A Small Quarrel")
  expect skips(tab) == "0"
}

// The page's clock starts at 09:00 UTC on 1 March 2027, when it's still February in Honolulu.
test "the ring of the day goes by the player's own date" {
  (zone, day) = each(("Asia/Tokyo", "2027-03-01"), ("Pacific/Honolulu", "2027-02-28"))
  tab = open_blank_tab()
  tab.set_time_zone(zone)
  tab.visit("/")
  pick(tab, "The Ring of the Day")
  expect tab.address() == "/?ring=day-{day}"
}

test "unfinished games are listed by their latest change, and choosing one opens it" {
  set_time_limit(120s)
  tab = open_paused("easy-3")
  step_through(tab, "s")
  step_through(open_paused("day-2027-01-09"), "sls")
  open_paused("tour-8").click("Hint")
  (easy, daily, tour_stop) = (
    "No. 3 Easy Deal 1 skip",
    "2027-01-09 The Ring of the Day 2 skips",
    "Ring 8 of 12 Mob Rule 0 skips",
  )
  expect unfinished(tab) == [tour_stop, daily, easy]
  step_through(tab, "l")
  expect unfinished(tab) == [easy, tour_stop, daily]

  tab.click("Rings")
  tab.click(css(".unfinished b", text: "The Ring of the Day"))
  expect tab.address() == "/?ring=day-2027-01-09"
    and skips(tab) == "2"
    and tab.is_visible(picked_up)
  expect unfinished(tab) == [easy, tour_stop, daily]
}
