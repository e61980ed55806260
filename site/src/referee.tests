// A referee who knows only what's on the screen. It reads each card's English and works out its
// truth for itself, sharing no code with the rules, and so checks the words, the rules and the
// drawing against one another.
import random
import test_tabs { BrowserTab, css, open_tab, wait }
import ./helpers {
  is_won, next_card, pick, skips, stars_in_rings, stars_won, step_through, text_of, title, totals,
  unfinished,
}
import ./puzzle { Puzzle }
import ./ring { Position }
import ./statement { Truths }
import ./tour

with test_tabs

data Table { names: List<Text>, statements: List<Text>, values: List<Bool> }

fn look(tab: BrowserTab) -> Table {
  Table {
    names: tab.texts(css(".heading .name")),
    statements: tab.texts(css(".statement")),
    values: tab.texts(css(".value")).map(value => value == "true"),
  }
}

fn Table.is_so(self, speaker: Int) -> Bool {
  size = @names.size
  var form = @statements[speaker], named = List<Bool>()
  for word in @statements[speaker].replace(".", "").split(' ') {
    seat = @names.find(word) else continue
    named.push(@values[seat])
    form = form.replace(word, "_")
  }

  neighbors_lying = [size - 1, 1].count(offset => not @values[(speaker + offset) % size])
  others_right = @values.count(value => value) - (if @values[speaker] { 1 } else { 0 })
  match form {
    "_ is right." => named[0]
    "_ is lying." => not named[0]
    "_ and _ are both right or both lying." => named == [true, true] or named == [false, false]
    "_ or _ is lying, or both are." => named.has(false)
    "If _ is right, so is _." => named != [true, false]
    "Both my neighbors are right." => neighbors_lying == 0
    "Exactly one of my neighbors is lying." => neighbors_lying == 1
    "Both my neighbors are lying." => neighbors_lying == 2
    "Most of the others are lying." => size - 1 - others_right > others_right
    "Exactly one of the others is right." => others_right == 1
    "Exactly two of the others are right." => others_right == 2
    "Exactly three of the others are right." => others_right == 3
    else => panic("the referee can't read {form}")
  }
}

fn check_standings(tab: BrowserTab) {
  seen = look(tab)
  agrees = List.filled_by(seen.names.size, seat => seen.values[seat] == seen.is_so(seat))
  expect tab.texts(css(".standing")).map(word => word == "agrees") == agrees
  expect text_of(tab, ".tally") == "{agrees.count(it => it)}/{agrees.size}"
  expect tab.count(css(".placard.false .nose")) == seen.values.count(value => not value)
  expect is_won(tab) == agrees.all(it => it)
}

fn refereed_visit(tab: BrowserTab, is_skip: Bool) {
  before = look(tab)
  seat = before.names.find(next_card(tab)) else panic("no card is marked as the next")
  var expected = copy before.values
  if not is_skip { expected[seat] = before.is_so(seat) }

  step_through(tab, if is_skip { "s" } else { "l" })
  expect look(tab).values == expected
  expect is_won(tab) or next_card(tab) == before.names[(seat + 1) % before.names.size]
  check_standings(tab)
}

// Gives the number of skips that it made.
fn follow_hints(tab: BrowserTab) -> Int {
  var made = 0
  while not is_won(tab) {
    tab.press("h")
    is_skip = text_of(tab, "#hint").starts_with("Skip")
    refereed_visit(tab, is_skip)
    if is_skip { made += 1 }
  }

  made
}

test "the whole tour can be won at par by its hints, and ends in a dealt ring" {
  set_time_limit(120s)
  tab = open_tab("/")
  for number in 1..=12 {
    expect tab.is_visible(css(".marquee p", text: "Ring {number} of 12"))
    check_standings(tab)
    made = follow_hints(tab)
    expect skips(tab) == "{made}" and text_of(tab, "#par") == "{made}"
    wait(1s)
    tab.click("Next ring")
  }

  expect title(tab) == "Hard Deal"
  expect stars_in_rings(tab).sum() == 24
}

test "after any amount of blundering, a dealt ring can still be won" {
  set_time_limit(120s)
  seed = each(1, 2)
  tab = open_tab("/?ring={each("easy", "medium", "hard", "fiendish")}-{seed}")
  var rng = random.new(seed), made = 0
  for _ in 0..30 {
    if is_won(tab) { break }
    is_skip = rng.chance(0.4)
    refereed_visit(tab, is_skip)
    if is_skip { made += 1 }
  }

  made += follow_hints(tab)
  expect is_won(tab) and skips(tab) == "{made}"
}

test "random use leaves the page true to its rules" {
  set_time_limit(120s)
  tab = open_tab("/?ring={each("tour-1", "tour-6")}")
  tab.run_random_steps(80)
  if tab.count(css("dialog")) > 0 { tab.press("escape") }
  check_standings(tab)
}

// The referee's own account of a try. It keeps the table as it stood before each visit.
data Visit { before: Table, is_skip: Bool }

data Account {
  now: Table,
  visits: List<Visit> = [],
  was_hinted: Bool = false,
  was_reviewed: Bool = false,
}

fn Table.is_settled(self) -> Bool {
  List.filled_by(@names.size, seat => @values[seat] == @is_so(seat)).all(it => it)
}

fn Account.next_seat(self) -> Int { @visits.size % @now.names.size }

fn Account.skips(self) -> Int { @visits.count(visit => visit.is_skip) }

fn Account.visit(edit self, is_skip: Bool) {
  seat = @next_seat()
  value = if is_skip { @now.values[seat] } else { @now.is_so(seat) }
  @visits.push(Visit { before: @now, is_skip })
  @now.values[seat] = value
}

fn Account.go_back_to(edit self, visit_count: Int) {
  while @visits.size > visit_count and @visits.pop() is some(visit) { @now = visit.before }
}

fn Account.press(edit self, key: Str) {
  if @now.is_settled() and key is "l" | "s" | "h" { return }
  match key {
    "l" => @visit(false)
    "s" => @visit(true)
    "b" => @go_back_to(@visits.size - 1)
    "u" => @go_back_to(@visits.find_last_where(visit => visit.is_skip) else @visits.size)
    "h" => @was_hinted = true
    else => {
      @go_back_to(0)
      @was_hinted = false
      @was_reviewed = false
    }
  }

  // Any win that's still to come will have been reviewed beforehand.
  if @was_reviewed and not @now.is_settled() { @was_hinted = true }
}

fn Account.stars(self, par: Int) -> Int {
  match @skips() - par {
    0 if not @was_hinted => 3
    0..=2 => 2
    else => 1
  }
}

// Random keys seldom win, so the solver picks many of the moves. It has no say in what's expected.
fn Account.best_key(self, puzzle: Puzzle) -> Text {
  truths = Truths.of(puzzle.ring.seats().filter(seat => @now.values[seat]))
  beam = puzzle.chart.best_beam(puzzle.ring, Position { truths, lamp: @next_seat() })
  if beam == :shaded { "s" } else { "l" }
}

// Three rings of the tour, by number and par.
const rings = [(1, 1), (3, 2), (4, 2)]

// Random play on one of those, with the referee's account of it and of its wins.
data Bout {
  tab: BrowserTab,
  puzzle: Puzzle,
  par: Int,
  rng: random.Rng,
  account: Account,
  winning_skips: List<Int> = [],
  winning_stars: List<Int> = [],
}

fn Bout.new(number: tour.Number, par: Int, seed: Int) -> Bout {
  tab = open_tab("/?ring=tour-{number}")
  account = Account { now: look(tab) }
  Bout { tab, puzzle: tour.stop(number).puzzle(), par, rng: random.new(seed), account }
}

// `steering` is the chance that the solver picks it.
fn Bout.next_key(edit self, keys: [Text], steering: F64) -> Text {
  is_steering = not is_won(@tab) and @rng.chance(steering)
  if is_steering { @account.best_key(@puzzle) } else { keys[@rng.below(keys.size)] }
}

fn Bout.press(edit self, key: Str) {
  @tab.press(key)
  @account.press(key)
}

// Notes any win, and holds the page to the account.
fn Bout.check(edit self) {
  expect look(@tab) == @account.now and skips(@tab) == "{@account.skips()}"
  expect is_won(@tab) == @account.now.is_settled()
  if @account.now.is_settled() {
    expect stars_won(@tab) == @account.stars(@par)
    @winning_skips.push(@account.skips())
    @winning_stars.push(@account.stars(@par))
  } else {
    expect next_card(@tab) == @account.now.names[@account.next_seat()]
  }

  expect @tab.texts(css("#best")).first() == @winning_skips.min().map(best => "{best}")
}

test "through any mix of moves, undoing, hints and restarts, the page keeps the score right" {
  set_time_limit(120s)
  (number, par) = each(rings)
  var bout = Bout(number, par, each(1, 2)), wins_taken_back = 0
  tab = bout.tab
  tab.press("p")
  for _ in 0..150 {
    key = bout.next_key(["l", "l", "l", "s", "b", "u", "h", "r"], 0.6)
    if is_won(tab) and key is "b" | "u" { wins_taken_back += 1 }
    bout.press(key)
    bout.check()
  }

  expect wins_taken_back >= 1
  tab.reload()
  expect text_of(tab, "#best") == "{bout.winning_skips.min() else panic("no game was won")}"
  expect some(stars_in_rings(tab).sum()) == bout.winning_stars.max()
}

fn leave_and_return(tab: BrowserTab, way: Int) {
  (address, name) = (tab.address(), title(tab))
  if way == 0 { return tab.reload() }

  // Something is kept on the other ring too.
  pick(tab, "Mob Rule")
  tab.press("h")
  match way {
    1 => tab.back()
    2 => tab.visit(address)
    else => pick(tab, name)
  }
}

test "wherever a game is left, it comes back as the referee has it, or afresh if it's not unfinished" {
  set_time_limit(120s)
  (number, par) = each(rings)
  var bout = Bout(number, par, number), red_clicks = 0, returns = 0
  tab = bout.tab
  for _ in 0..120 {
    key = bout.next_key(["l", "l", "l", "s", "b", "u", "h", "r", "pencil"], 0.5)
    if key == "pencil" {
      tab.click(css("#red button"))
      red_clicks = (red_clicks + 1) % 3
    } else {
      bout.press(key)
    }

    bout.check()
    if bout.rng.chance(0.3) {
      is_unfinished = not bout.account.now.is_settled()
        and (bout.account.skips() > 0 or bout.account.was_hinted or red_clicks > 0)
      expect unfinished(tab).any(listed => listed.contains(title(tab))) == is_unfinished

      left = tab.texts(css(".guess, #hint, #best, .ledger"))
      leave_and_return(tab, bout.rng.below(4))
      if is_unfinished {
        expect tab.texts(css(".guess, #hint, #best, .ledger")) == left and tab.is_visible("Run")
        returns += 1
      } else {
        bout.account.press("r")
        red_clicks = 0
      }

      bout.check()
    }

    expect tab.count(css(".guess")) == min(red_clicks, 1)
  }

  expect returns >= 10 and not bout.winning_skips.is_empty()
}

// The best finish, by the referee's own search, which allows one more skip in each round.
fn Account.best_finish(self) -> Int {
  var seen = Set<(List<Bool>, Int)>(), round: List<Account> = [self], finish = @skips()
  loop {
    var next_round = List<Account>()
    for first in round {
      var trial = first
      while not seen.has((trial.now.values, trial.next_seat())) {
        if trial.now.is_settled() { return finish }
        seen.add((trial.now.values, trial.next_seat()))
        var skipped = trial
        skipped.visit(true)
        next_round.push(skipped)
        trial.visit(false)
      }
    }

    round = next_round
    finish += 1
  }
}

fn Account.as_of(self, moment: Int) -> Account {
  var then = self
  then.go_back_to(moment)
  then
}

// Looks about in a review at random, and gives the moment at which it stops.
fn wander(tab: BrowserTab, account: Account, par: Int, seed: Int) -> Int {
  end = account.visits.size
  finishes = List.filled_by(end + 1, moment => account.as_of(moment).best_finish())
  slips = List.filled_by(end, i => i).filter(i => finishes[i + 1] > finishes[i])
  expect totals(tab)
    == "Par {par} Slips {slips.size} Lost {finishes[end] - par} Best finish {finishes[end]}"

  var rng = random.new(seed), moment = slips.first() else 0
  keys: List<Text> = ["left", "right", "right", "shift+left", "shift+right", "w", "s", "r", "space"]
  for _ in 0..8 {
    key = keys[rng.below(keys.size)]
    tab.press(key)
    match key {
      "left" => moment = max(0, moment - 1)
      "right" => moment = min(end, moment + 1)
      "shift+left" => moment = slips.last_where(slip => slip < moment) else moment
      "shift+right" => moment = slips.first_where(slip => slip > moment) else moment
      "w" => {
        while not tab.is_disabled("Step forward") { tab.press("right") }

        expect look(tab).is_settled() and skips(tab) == "{finishes[moment]}" and not is_won(tab)
        tab.press("w")
      }
      else => {}
    }

    expect look(tab) == account.as_of(moment).now
      and skips(tab) == "{account.as_of(moment).skips()}"
  }

  moment
}

test "through any mix of play, reviews and playing on, the page keeps the game and its stars right" {
  set_time_limit(300s)
  (number, par) = each(rings)
  var bout = Bout(number, par, number), reviews = 0, rewinds = 0
  tab = bout.tab
  tab.press("p")
  for _ in 0..100 {
    key = bout.next_key(["l", "l", "s", "s", "b", "u", "r", "v", "v"], 0.6)
    if key == "v" {
      tab.press("v")
      reviews += 1
      edit account = bout.account
      account.was_reviewed = true
      if not account.now.is_settled() { account.was_hinted = true }
      moment = wander(tab, account, par, reviews)
      if bout.rng.chance(0.5) and not account.as_of(moment).now.is_settled() {
        tab.press("f")
        account.go_back_to(moment)
        account.was_hinted = true
        rewinds += 1
      } else if not account.now.is_settled() and bout.rng.chance(0.5) {
        tab.reload()
      } else {
        tab.press("escape")
      }
    } else {
      bout.press(key)
    }

    bout.check()
    expect tab.count(css("#hint")) == 0
  }

  expect reviews >= 5 and rewinds >= 2 and not bout.winning_skips.is_empty()
}
