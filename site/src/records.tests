import random
import test_tabs { BrowserTab, css, open_blank_tab, open_tab }
import ./helpers { notices, press_keys, stars_in_rings, step_through, text_of, title }

with test_tabs

test "a record improves, never gets worse, and outlasts a reload" {
  tab = open_tab("/")
  expect tab.count(css("#best")) == 0
  for (row, best) in [("ssssl", "4"), ("sl", "1"), ("ssssl", "1")] {
    tab.press("r")
    step_through(tab, row)
    expect text_of(tab, "#best") == best
  }

  tab.reload()
  expect title(tab) == "A Small Quarrel" and text_of(tab, "#best") == "1"
}

test "a hinted win can lower the best skips, but never takes a star away" {
  tab = open_tab("/")
  for (is_hinted, row, best, stars) in [
    (false, "ssssl", "4", 1), (true, "sl", "1", 2), (false, "sl", "1", 3), (true, "sl", "1", 3),
  ] {
    tab.press("r")
    if is_hinted { tab.press("h") }
    step_through(tab, row)
    expect text_of(tab, "#best") == best and stars_in_rings(tab).sum() == stars
  }
}

test "a return visit opens the first ring that hasn't been won" {
  step_through(open_tab("/"), "sl")
  expect title(open_tab("/")) == "Bad Neighbors"
}

test "wins in two tabs are both kept, and their stars add up" {
  (first, second) = (open_tab("/?ring=tour-1"), open_tab("/?ring=tour-2"))
  step_through(first, "ssssl")
  step_through(second, "lsl")
  stars = stars_in_rings(first)
  expect stars[..2] == [1, 3] and stars.sum() == 4
}

test "damaged records don't stop the game" {
  tab = open_tab("/")
  tab.store(:local, "liars-carousel.records", `{"by_code":{"tour-1":{"skips":-1,"stars":9}}}`)
  tab.reload()
  step_through(tab, "sl")
  expect text_of(tab, "#best") == "1"
}

const some_lost =
  "Some of your saved scores were damaged, so they’ve been dropped. The rest are safe."

const all_lost =
  "Your saved scores were damaged and none could be read, so you’re starting with none."

fn open_with_scores(text: Str, address: Str) -> BrowserTab {
  tab = open_blank_tab()
  tab.store(:local, key, text)
  tab.visit(address)
  tab
}

test "a damaged score goes alone, with one notice" {
  text = `{"by_code":{"tour-2":{"skips":1,"stars":3},"tour-3":{"skips":1,"stars":4}}}`
  tab = open_with_scores(text, "/?ring=tour-2")
  expect text_of(tab, "#best") == "1" and tab.is_visible(some_lost) and notices(tab) == 1
  expect stars_in_rings(tab).sum() == 3

  tab.visit("/?ring=tour-1")
  press_keys(tab, "sl")
  expect notices(tab) == 0
  tab.reload()
  expect notices(tab) == 0 and stars_in_rings(tab).sum() == 6
  tab.visit("/?ring=tour-3")
  expect tab.count(css("#best")) == 0
}

test "if no score can be read, the page starts with none, and says so once" {
  tab = open_with_scores(`{"by_code":`, "/?ring=tour-1")
  expect tab.is_visible(all_lost) and tab.count(css("#best")) == 0
  press_keys(tab, "sl")
  expect notices(tab) == 1
  tab.reload()
  expect text_of(tab, "#best") == "1" and notices(tab) == 0
}

const scraps: List<Text> = [
  "",
  "\{",
  "\}",
  "\"",
  ",",
  ":",
  "[",
  "\\",
  "-",
  "null",
  "é",
  "\}\}",
  "\":\{",
]

// Overwrites a few bytes somewhere in a text, or cuts it short.
fn spoil(text: Str, edit rng: random.Rng) -> Text {
  from = rng.below(text.size)
  to = if rng.chance(0.15) { text.size } else { min(text.size, from + rng.below(12)) }
  concat([text.bytes[..from], scraps[rng.below(scraps.size)], text.bytes[to..]]).utf8_lossy()
}

test "whatever damage is done to the rest, a score that's whole shows, and outlasts the next win" {
  set_time_limit(120s)
  var rng = random.new(each(0..16))
  entries = List.filled_by(4, i => "\"tour-{i + 2}\":\{\"skips\":7,\"stars\":{i % 3 + 1}\}")
  text = spoil(spoil("\{\"by_code\":\{{entries.join(",")}\}\}", edit rng), edit rng)
  tab = open_with_scores(text, "/?ring=tour-1")
  for _ in 0..2 {
    stars = stars_in_rings(tab)
    for i, entry in entries {
      if text.contains(entry) { expect stars[i + 1] == i % 3 + 1 }
    }

    press_keys(tab, "sl")
    tab.reload()
    expect notices(tab) == 0
  }
}

test "damage is told just once, even if nothing is won" {
  text = each(
    "",
    "[]",
    `{"by_code":{"tour-1":null}}`,
    `{"by_code":{"tour-2":{"skips":1,"stars":3},"tour-3":{"ski`,
    `{"by_cXde":{"tour-2":{"skips":1,"stars":3}}}`,
  )
  tab = open_with_scores(text, "/?ring=tour-2")
  is_any_left = text.contains("tour-2")
  expect tab.is_visible(if is_any_left { some_lost } else { all_lost }) and notices(tab) == 1
  tab.reload()
  expect notices(tab) == 0 and text_of(tab, "#best") == (if is_any_left { "1" } else { "" })
}

test "damage that comes while the page is open is told by the next win, which loses no score" {
  tab = open_tab("/?ring=tour-1")
  text = `{"by_code":{"tour-3":7,"tour-2":{"skips":1,"stars":3}}}`
  is_heard = each(true, false)
  tab.store(:local, key, text, is_heard: is_heard)
  expect tab.is_visible(some_lost) == is_heard
  press_keys(tab, "sl")
  expect tab.is_visible(some_lost) and notices(tab) == 1
  tab.reload()
  expect notices(tab) == 0 and stars_in_rings(tab).sum() == 6
}

test "a hidden tab doesn't use up the notice of damage" {
  hidden = open_tab("/?ring=tour-1")
  hidden.hide()
  tab = open_with_scores(`{"by_code":`, "/?ring=tour-1")
  expect tab.is_visible(all_lost) and notices(hidden) == 0
}

test "when storage is full, the sound scores show, and a win doesn't tell of the damage again" {
  tab = open_blank_tab()
  tab.store(:local, key, `{"by_code":{"tour-3":7,"tour-2":{"skips":1,"stars":3}}}`)
  tab.set_storage_full(true)
  tab.visit("/?ring=tour-1")
  press_keys(tab, "sl")
  expect tab.count(css(".toast"), showing: some_lost) == 1
  expect stars_in_rings(tab).sum() == 6
}

test "deeply nested damage doesn't hold the page up" {
  text = `"tour-1":{`.repeat(50_000) + `}`.repeat(50_000) + `"tour-2":{"skips":1,"stars":3}`
  expect text_of(open_with_scores(text, "/?ring=tour-2"), "#best") == "1"
}
