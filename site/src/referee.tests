// A referee who knows only what's on the screen. It reads each card's English and works out its
// truth for itself, sharing no code with the rules, and so checks the words, the rules and the
// drawing against one another.
import random
import test_tabs { BrowserTab, css, open_tab, wait }
import ./helpers { is_won, next_card, skips, step_through, text_of, title }

with test_tabs

data Table { names: List<Text>, statements: List<Text>, values: List<Bool> }

fn look(tab: BrowserTab) -> Table {
  Table {
    names: tab.texts(css(".heading .name")),
    statements: tab.texts(css(".statement")),
    values: tab.texts(css(".value")).map(value => value == "true"),
  }
}

fn Table.is_so(self, speaker: Int) -> Bool {
  size = @names.size
  var form = @statements[speaker], named = List<Bool>()
  for word in @statements[speaker].replace(".", "").split(' ') {
    seat = @names.find(word) else continue
    named.push(@values[seat])
    form = form.replace(word, "_")
  }

  neighbors_lying = [size - 1, 1].count(offset => not @values[(speaker + offset) % size])
  others_right = @values.count(value => value) - (if @values[speaker] { 1 } else { 0 })
  match form {
    "_ is right." => named[0]
    "_ is lying." => not named[0]
    "_ and _ are both right or both lying." => named == [true, true] or named == [false, false]
    "_ or _ is lying, or both are." => named.has(false)
    "If _ is right, so is _." => named != [true, false]
    "Both my neighbors are right." => neighbors_lying == 0
    "Exactly one of my neighbors is lying." => neighbors_lying == 1
    "Both my neighbors are lying." => neighbors_lying == 2
    "Most of the others are lying." => size - 1 - others_right > others_right
    "Exactly one of the others is right." => others_right == 1
    "Exactly two of the others are right." => others_right == 2
    "Exactly three of the others are right." => others_right == 3
    else => panic("the referee can't read {form}")
  }
}

fn check_standings(tab: BrowserTab) {
  seen = look(tab)
  agrees = List.filled_by(seen.names.size, seat => seen.values[seat] == seen.is_so(seat))
  expect tab.texts(css(".standing")).map(word => word == "agrees") == agrees
  expect text_of(tab, ".tally") == "{agrees.count(it => it)}/{agrees.size}"
  expect tab.count(css(".placard.false .nose")) == seen.values.count(value => not value)
  expect is_won(tab) == agrees.all(it => it)
}

fn refereed_visit(tab: BrowserTab, is_skip: Bool) {
  before = look(tab)
  seat = before.names.find(next_card(tab)) else panic("no card is marked as the next")
  var expected = copy before.values
  if not is_skip { expected[seat] = before.is_so(seat) }

  step_through(tab, if is_skip { "-" } else { "o" })
  expect look(tab).values == expected
  expect is_won(tab) or next_card(tab) == before.names[(seat + 1) % before.names.size]
  check_standings(tab)
}

// Gives the number of skips that it made.
fn follow_hints(tab: BrowserTab) -> Int {
  var made = 0
  while not is_won(tab) {
    tab.press("h")
    is_skip = text_of(tab, "#hint").starts_with("Skip")
    refereed_visit(tab, is_skip)
    if is_skip { made += 1 }
  }

  made
}

test "the whole tour can be won at par by its hints, and ends in a dealt ring" {
  set_time_limit(120s)
  tab = open_tab("/")
  for number in 1..=12 {
    expect tab.is_visible(css(".marquee p", text: "Ring {number} of 12"))
    check_standings(tab)
    made = follow_hints(tab)
    expect skips(tab) == "{made}" and text_of(tab, "#par") == "{made}"
    wait(1s)
    tab.click("Next ring")
  }

  expect title(tab) == "Hard Deal"
  tab.click("Rings")
  expect text_of(tab, "#tour-stars") == "24 of 36 stars"
}

test "after any amount of blundering, a dealt ring can still be won" {
  set_time_limit(120s)
  seed = each(1, 2)
  tab = open_tab("/?ring={each("easy", "medium", "hard", "fiendish")}-{seed}")
  var rng = random.new(seed), made = 0
  for _ in 0..30 {
    if is_won(tab) { break }
    is_skip = rng.chance(0.4)
    refereed_visit(tab, is_skip)
    if is_skip { made += 1 }
  }

  made += follow_hints(tab)
  expect is_won(tab) and skips(tab) == "{made}"
}

test "random use leaves the page true to its rules" {
  set_time_limit(120s)
  tab = open_tab("/?ring={each("tour-1", "tour-6")}")
  tab.run_random_steps(80)
  if tab.count(css("dialog")) > 0 { tab.press("escape") }
  check_standings(tab)
}
