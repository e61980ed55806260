// Several tabs on one ring.
import random
import test_tabs { BrowserTab, css, open_tab, wait }
import ./bookmark { Bookmark }
import ./pencil { Pencil }
import ./helpers {
  agree, is_shaded, is_won, next_card, notices, open_paused, picked_up, press_keys, pushed_out,
  skips, stars_in_rings, stars_won, step_through, taken_up, text_of, unfinished, wait_for_visits,
  won,
}

with test_tabs

test "a forgotten tab takes up the newer game, and doesn't save over it" {
  first = open_paused("tour-6")
  first.press("s")
  second = open_paused("tour-6")
  press_keys(first, "sssh")
  wait(1s)
  expect skips(second) == "1" and not second.is_visible(taken_up)

  second.press("l")
  expect second.is_visible(taken_up)
  first.reload()
  for tab in [first, second] {
    expect skips(tab) == "4" and next_card(tab) == "Pink" and tab.count(css("#hint")) == 1
    expect tab.is_visible("Run")
  }

  second.press("l")
  expect next_card(second) == "Red"
}

test "a tab's first skip doesn't save over another's hint" {
  (first, second) = (open_paused("tour-1"), open_paused("tour-1"))
  first.press("h")
  second.press("s")
  expect skips(second) == "0" and next_card(second) == "Red" and notices(second) == 1
  expect text_of(second, "#hint") == "Skip Red now."
  press_keys(second, "sl")
  expect is_won(second) and stars_won(second) == 2
}

test "a running lamp stops at another tab's game, and play goes on once that game has gone" {
  first = open_paused("tour-6")
  first.press("s")
  second = open_paused("tour-6")
  first.press("s")
  second.click("Run")
  wait(500ms)
  expect skips(second) == "1"
  wait(3s)
  expect skips(second) == "2" and next_card(second) == "Gold" and second.is_visible("Run")

  first.click("Restart")
  second.press("l")
  expect skips(second) == "2" and next_card(second) == "Green"
}

test "a winning visit that gives way to another tab's game earns no score" {
  first = open_paused("tour-1")
  first.press("s")
  second = open_paused("tour-1")
  first.press("h")
  second.press("l")
  expect not is_won(second) and second.is_visible(taken_up) and second.count(css("#best")) == 0
}

test "a review that would charge a game that's out of date doesn't open" {
  (first, second) = (open_paused("tour-6"), open_paused("tour-6"))
  press_keys(first, "ss")
  second.press("v")
  expect skips(second) == "2" and second.is_visible(taken_up) and second.count(css(".banner")) == 0
}

test "a kept game that's damaged, or couldn't have been played, doesn't stop play" {
  tab = open_paused("tour-1")
  tab.press("s")
  won = Bookmark { visits: [1, 0], hint: :unasked, pencil: Pencil() }
  tab.store(:local, "liars-carousel.game.tour-1", each("?", won.write("tour-1")))
  tab.press("s")
  expect notices(tab) == 0
  tab.reload()
  expect skips(tab) == "2"
}

test "agreeing to play from here gives way to a game that was kept while the question was up" {
  first = open_paused("tour-6")
  press_keys(first, "slslsv")
  first.click("Play from here")
  expect first.is_visible("Drop 1 visit?")
  press_keys(open_paused("tour-6"), "ss")
  first.click(agree)
  expect first.count(css(".banner")) == 0 and first.is_visible("Run")
  expect skips(first) == "5" and next_card(first) == "Gold" and first.is_visible(taken_up)
}

test "taking back a reviewed win isn't charged as a hint if it gives way" {
  first = open_paused("tour-1")
  press_keys(first, "slv escape")
  open_paused("tour-1").press("s")
  first.press("u")
  expect skips(first) == "1" and next_card(first) == "Blue"
  expect first.is_visible(taken_up) and notices(first) == 1
  first.press("l")
  expect stars_won(first) == 3
}

test "a guess gives way to another tab's" {
  (first, second) = (open_paused("tour-6"), open_paused("tour-6"))
  first.click(css("#blue button"))
  second.click(css("#red button"))
  expect second.is_visible(taken_up) and second.count(css(".guess")) == 1
  expect text_of(second, "#blue .guess") == "ends true?"
}

test "a shaded visit that gives way lifts the shade, though Space is still down" {
  first = open_paused("tour-6")
  first.press("s")
  second = open_paused("tour-6")
  first.press("l")
  second.click("Run")
  second.key_down("space")
  expect is_shaded(second)
  wait_for_visits(second, 1)
  expect second.is_visible("Run") and skips(second) == "1" and next_card(second) == "Gold"
  expect not is_shaded(second)
}

test "a tab that has only watched never drops the other's game" {
  (watcher, player) = (open_tab("/?ring=tour-6"), open_paused("tour-6"))
  step_through(player, "s")
  player.close()
  wait(5s)
  for button in ["Light", "Back", "Restart"] { watcher.click(button) }

  expect skips(watcher) == "0"
  watcher.reload()
  expect skips(watcher) == "1" and next_card(watcher) == "Blue"
}

test "a tab that picks a game up and changes nothing leaves a later one alone" {
  player = open_paused("tour-6")
  player.click("Hint")
  looker = open_paused("tour-6")
  step_through(player, "s")
  looker.click("Hint")
  looker.reload()
  expect skips(looker) == "1"
}

test "a review doesn't jump when another tab plays, and looking or closing saves nothing over it" {
  looker = open_paused("tour-6")
  step_through(looker, "s")
  looker.press("v")
  player = open_paused("tour-6")
  step_through(player, "ls")
  press_keys(looker, "right w right w")
  expect skips(looker) == "1" and next_card(looker) == "Blue"
  looker.press("escape")

  // The other tab picked up a game that had been reviewed.
  looker.reload()
  step_through(looker, "llllsl")
  expect looker.is_visible("Settled in 3 skips") and stars_won(looker) == 2
}

test "taking back a win gives way to the other tab's kept game, and the other tab's records stand" {
  first = won("tour-1", "ssssl")
  second = won("tour-1", "sl")
  second.press("b")
  first.press("u")
  wait(1s)
  expect skips(first) == "1" and first.is_visible(taken_up) and not is_won(first)
  second.reload()
  expect skips(second) == "1"
    and text_of(second, "#best") == "1"
    and stars_in_rings(second).sum() == 3
}

test "choosing the ring that's already open takes up another tab's later game of it" {
  tab = open_paused("tour-1")
  step_through(tab, each("l", "s", "sl"))
  other = open_paused("tour-1")
  other.click("Restart")
  step_through(other, "sss")
  tab.click("Rings")
  tab.click(css(".unfinished"))
  expect skips(tab) == "3" and tab.is_visible(picked_up)
}

test "taking up another tab's game drops none, and one notice names all that go later" {
  set_time_limit(120s)
  (first, second) = (open_paused("tour-1"), open_paused("tour-1"))
  first.press("s")
  hinted = Bookmark { visits: [], hint: :spent, pencil: Pencil() }
  for seed in 10..32 {
    first.store(:local, "liars-carousel.game.easy-{seed}", hinted.write("easy-{seed}"))
  }

  second.press("h")
  expect second.is_visible(taken_up) and unfinished(second).size == 23
  second.reload()
  expect second.is_visible(pushed_out("Easy Deal (No. 30), Easy Deal (No. 31)"))
  expect unfinished(second).size == 21
}

fn game_on_screen(tab: BrowserTab) -> Text {
  "{tab.count(css(".mark"))} visits, {text_of(tab, ".value, #skips, #hint, .guess")}"
}

// Between them, these are all the ways to change a game. Skip and Light win this ring.
const moves: List<Text> = [
  "l", "l", "l", "s", "s", "b", "u", "h", "r", "r", "guess", "review", "play from", "lamp",
  "reload",
]

fn make(tab: BrowserTab, move: Str) {
  match move {
    "guess" => tab.click(css("#red button"))
    "review" => press_keys(tab, "v escape")
    "play from" => press_keys(tab, "vf escape")
    "lamp" => {
      tab.press("p")
      wait(1600ms)
    }
    "reload" => tab.reload()
    else => tab.press(move)
  }

  if tab.count(css(".controls button", text: "Pause")) == 1 { tab.press("p") }
}

test "whatever three tabs do, none replaces or drops a kept game that it hasn't shown" {
  set_time_limit(300s)
  tabs = [open_paused("tour-1"), open_paused("tour-1"), open_paused("tour-1")]
  for tab in tabs { tab.set_frame_rate(10) }

  (game_key, scores_key) = ("liars-carousel.game.tour-1", "liars-carousel.records")
  var rng = random.new(each(1, 2, 3)), at = 0, take_ups = 0, wins = 0

  // What was in storage when each tab last showed the kept game, and how that game looks.
  var shown: List<Text?> = [none, none, none], kept_screen = ""
  var screens = tabs.map(game_on_screen)
  for _ in 0..120 {
    if rng.chance(0.4) { at = rng.below(tabs.size) }
    (tab, move) = (tabs[at], moves[rng.below(moves.size)])
    (kept, scores) = (tab.stored(:local, game_key), tab.stored(:local, scores_key))
    was_won = is_won(tab)
    make(tab, move)

    is_unseen = kept is not none and kept != shown[at]
    if is_unseen or move == "reload" {
      expect tab.stored(:local, game_key) == kept and tab.stored(:local, scores_key) == scores
    }

    if tab.is_visible(taken_up) or (move == "reload" and kept is not none) {
      expect (is_unseen or move == "reload") and game_on_screen(tab) == kept_screen
      expect notices(tab) == 1
      shown[at] = kept
      if move != "reload" { take_ups += 1 }
    } else if is_unseen {
      // Only a move that has nothing to save can be made.
      is_watching = skips(tab) == "0" and tab.count(css("#hint, .guess")) == 0
      expect game_on_screen(tab) == screens[at] or is_watching or (was_won and is_won(tab))
    } else if tab.stored(:local, game_key) != kept or move == "reload" {
      shown[at] = tab.stored(:local, game_key)
      kept_screen = game_on_screen(tab)
    }

    if is_won(tab) { wins += 1 }

    // Any notice goes, and no other screen jumps meanwhile.
    wait(if notices(tab) > 0 { 6s } else { 100ms })
    screens[at] = game_on_screen(tab)
    expect tabs.map(game_on_screen) == screens
  }

  expect take_ups >= 10 and wins >= 1
}
