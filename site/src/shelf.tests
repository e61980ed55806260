// Kept games on several rings, their limit, damage and a full store.
import test_tabs { BrowserTab, css, open_blank_tab, open_tab, wait }
import ./helpers {
  is_won, next_card, notices, open_paused, pick, picked_up, press_keys, pushed_out, skips,
  stars_in_rings, stars_won, step_through, text_of, unfinished, values,
}
import ./pencil { Pencil }

with test_tabs

const damaged = "This ring’s kept game was damaged, so it starts afresh."
const no_room = "There’s no room to keep this game, but you can play on."

test "tabs on different rings keep both games, and damage to one drops it alone" {
  set_time_limit(120s)
  step_through(open_paused("tour-1"), "sl")
  (first, second) = (open_paused("tour-6"), open_paused("hard-7"))
  step_through(first, "s")
  step_through(second, "ls")
  first.close()
  second.close()

  tab = open_tab("/?ring=tour-6")
  expect skips(tab) == "1" and next_card(tab) == "Blue"
  tab.visit("/?ring=hard-7")
  expect skips(tab) == "1" and next_card(tab) == "Gold"

  (kept, other) =
    (tab.stored(:local, key_of(:tour(6))), tab.stored(:local, key_of(:dealt(:hard, 7))))
  text = kept else panic("tour-6 wasn't kept")
  tab.store(
    :local,
    key_of(:tour(6)),
    each("", text[..30], text.replace("unasked", "spent"), other else ""),
  )
  tab.visit("/?ring=tour-6")
  expect tab.is_visible(damaged) and notices(tab) == 1
  expect values(tab) == "TFTFT" and next_card(tab) == "Red" and skips(tab) == "0"
  tab.reload()
  expect notices(tab) == 0

  tab.visit("/?ring=hard-7")
  expect skips(tab) == "1" and next_card(tab) == "Gold"
  expect stars_in_rings(tab).sum() == 3
}

test "a kept game that couldn't have been played is dropped, and earns no score" {
  // Skip, Light wins this ring.
  visits: List<u8> = each([1, 0], [1, 0, 0])
  tab = open_blank_tab()
  forged = Bookmark { visits, hint: :unasked, pencil: Pencil() }
  tab.store(:local, key_of(:tour(1)), forged.write("tour-1"))
  tab.visit("/?ring=tour-1")
  expect tab.is_visible(damaged) and values(tab) == "TTF" and skips(tab) == "0"
  expect tab.stored_keys(:local) == []
}

test "when storage is full, play goes on with one notice, and no older game comes back" {
  tab = open_paused("tour-1")
  step_through(tab, "s")
  tab.set_storage_full(true)
  tab.click("Hint")
  step_through(tab, "ss")
  expect skips(tab) == "3" and tab.is_visible(no_room) and notices(tab) == 1
  expect not open_tab("/?ring=tour-1").is_visible(picked_up)
  step_through(tab, "sl")
  expect is_won(tab)
}

test "once there's room again, the whole game is kept at its next change" {
  tab = open_paused("tour-6")
  tab.set_storage_full(true)
  step_through(tab, "ss")
  tab.set_storage_full(false)
  step_through(tab, "l")
  tab.reload()
  expect skips(tab) == "2" and next_card(tab) == "Green"
}

test "full storage is told once each time that it fills, and again on another ring" {
  tab = open_paused("tour-6")
  for (is_full, key, count) in [(true, "s", 1), (true, "l", 0), (false, "l", 0), (true, "l", 1)] {
    tab.set_storage_full(is_full)
    tab.press(key)
    expect notices(tab) == count and tab.is_visible(no_room) == (count == 1)
    wait(1m)
  }

  pick(tab, "Bad Neighbors")
  expect notices(tab) == 0
  tab.press("s")
  expect tab.is_visible(no_room)
}

test "scores and a pace that were saved before games were kept still open" {
  tab = open_blank_tab()
  tab.store(:local, "liars-carousel.records", `{"by_code":{"tour-1":{"skips":2,"stars":2}}}`)
  tab.store(:local, "liars-carousel.settings", `{"pace":"brisk"}`)
  tab.visit("/?ring=tour-1")
  step_through(tab, "s")
  tab.reload()
  expect text_of(tab, "#best") == "2" and tab.texts(css(".pace [aria-pressed=true]")) == ["Brisk"]
}

fn skip_once(tab: BrowserTab, seed: Int) {
  tab.visit("/?ring=easy-{seed}")
  tab.click("Skip")
}

fn listed(seeds: [Int]) -> List<Text> { seeds.map(seed => "No. {seed} Easy Deal 1 skip") }

fn count_down(from: Int, to: Int) -> List<Int> { List.filled_by(from - to + 1, i => from - i) }

test "opening a ring pushes out the oldest of 21 other games" {
  set_time_limit(120s)
  tab = open_blank_tab()
  for seed in 1..=21 { skip_once(tab, seed) }

  // The game on the screen doesn't count, even if it's the oldest.
  tab.visit("/?ring=easy-1")
  expect skips(tab) == "1" and unfinished(tab) == listed(count_down(21, 1))
  pick(tab, "Mob Rule")
  expect tab.is_visible(pushed_out("Easy Deal (No. 1)"))
  expect unfinished(tab) == listed(count_down(21, 2))
  tab.visit("/?ring=easy-2")
  expect skips(tab) == "1"
  tab.visit("/?ring=easy-1")
  expect skips(tab) == "0" and notices(tab) == 0
}

test "the oldest goes by its latest change, and a damaged or refused game pushes out none" {
  set_time_limit(120s)
  tab = open_blank_tab()
  for seed in 1..=20 { skip_once(tab, seed) }

  tab.visit("/?ring=easy-1")
  tab.click(css("#red button"))
  tab.store(:local, key_of(:dealt(:easy, 20)), "?")
  skip_once(tab, 21)
  expect unfinished(tab) == listed([21, 1] + count_down(19, 2))

  tab.set_storage_full(true)
  skip_once(tab, 22)
  expect unfinished(tab) == listed([21, 1] + count_down(19, 2))

  tab.set_storage_full(false)
  skip_once(tab, 23)
  tab.visit("/?ring=tour-1")
  expect unfinished(tab) == listed([23, 21, 1] + count_down(19, 3))
  tab.visit("/?ring=easy-20")
  expect tab.is_visible(damaged)
}

test "a win drops no other ring's game, and the oldest goes only as a ring opens, by name" {
  set_time_limit(180s)
  tab = open_paused("tour-12")
  tab.press("s")
  for seed in 1..=19 { skip_once(tab, seed) }

  twenty = listed(count_down(19, 1)) + ["Ring 12 of 12 The Last Word 1 skip"]
  tab.visit("/?ring=tour-1")
  step_through(tab, "sl")
  expect is_won(tab) and unfinished(tab) == twenty and notices(tab) == 0

  tab.visit("/?ring=tour-6")
  tab.press("s")
  tab.reload()
  expect unfinished(tab) == ["Ring 6 of 12 Pointing Fingers 1 skip"] + twenty

  tab.visit("/?ring=tour-2")
  expect tab.is_visible(pushed_out("The Last Word (Ring 12 of 12)")) and unfinished(tab).size == 20
  tab.visit("/?ring=tour-12")
  expect skips(tab) == "0" and notices(tab) == 0
}

test "no game is lost with the order of the games, or to a stray key" {
  tab = open_blank_tab()
  for seed in [1, 2] { skip_once(tab, seed) }

  tab.store(:local, order_key, each(none, some("[?")))
  for stray in ["easy-01", "nowhere"] { tab.store(:local, "{key_prefix}{stray}", "?") }

  skip_once(tab, 3)
  expect unfinished(tab) == listed([3, 1, 2])
}

test "a review counts as a hint even when there's no room to keep it" {
  tab = open_paused("tour-1")
  tab.set_storage_full(true)
  press_keys(tab, "v escape")
  expect tab.is_visible(no_room)
  step_through(tab, "sl")
  expect stars_won(tab) == 2
}
