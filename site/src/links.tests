// Links and saved records name a ring by its code alone, so a code has to go on meaning the ring
// that it meant when it was shared. If one of these fails, don't update it: undo the change, or
// give the new rings codes of their own.
import codec
import sha256
import test_tabs { css, open_tab }
import ./helpers { text_of, values }
import ./ticket { Ticket }

// What each card says, what it shows at the start, and where the lamp starts.
fn ring_named(code: Str) -> Text {
  ticket = Ticket.parse(code) else panic("{code} names no ring")
  expect ticket.code() == code

  puzzle = ticket.puzzle()
  said = puzzle.ring.statements.map(statement => match statement {
    :right(seat) => "+{seat}"
    :lying(seat) => "-{seat}"
    :both_neighbors_right => "n++"
    :both_neighbors_lying => "n--"
    :one_neighbor_lying => "n+-"
    :alike(first, second) => "{first}={second}"
    :either_lying(first, second) => "{first}|{second}"
    :if_then(first, second) => "{first}>{second}"
    :most_others_lying => "most"
    :others_right(count) => "#{count}"
  })

  shown = puzzle.ring.seats().map(seat => if puzzle.start.truths.at(seat) { "T" } else { "F" })
  "{said.join(" ")} {shown.join("")} {puzzle.start.lamp}"
}

test ring_named {
  "tour-1"          => "-1 n++ -0 TTF 0"
  "tour-2"          => "n-- n++ -0 n-- FFTF 0"
  "tour-3"          => "n+- +0 n+- -2 FFTF 0"
  "tour-4"          => "1=2 -0 -4 0=4 n++ TFTFF 0"
  "tour-5"          => "+3 n+- -1 n+- n++ FTFFF 0"
  "tour-6"          => "2|4 n++ +3 n+- 1|2 TFTFT 0"
  "tour-7"          => "+4 n+- 3|5 2>0 -1 1|4 TTFTFT 0"
  "tour-8"          => "-4 n++ 1>4 n-- most n+- TFTFFT 0"
  "tour-9"          => "4|6 n++ 1=4 -6 -3 #2 most TTFTFFF 0"
  "tour-10"         => "n+- +5 n++ 1=6 most n-- +3 TFFFTFF 0"
  "tour-11"         => "5|7 4>7 6>5 -0 -3 1=4 #2 n+- FTTTFFFF 0"
  "tour-12"         => "-2 #2 n+- most -1 +4 n++ n-- TFTFTTTF 0"
  "easy-0"          => "1|3 0|2 most n+- FTFF 0"
  "easy-999999"     => "n+- n-- #2 n++ TFFF 0"
  "medium-0"        => "n+- +3 #3 +0 n++ 3=4 FFFFFT 0"
  "medium-999999"   => "-1 -5 most n++ n-- #2 FTTTFF 0"
  "hard-0"          => "+2 n-- n+- #2 2>1 -0 most FTTFTTF 0"
  "hard-999999"     => "3>6 n++ n-- #2 1|6 -0 +1 TFTFTFF 0"
  "fiendish-0"      => "-1 +6 0=4 n++ most n+- #2 0=1 TFTTFFFF 0"
  "fiendish-999999" => "most +4 -0 #1 n+- n++ +7 0|6 TFFFFFTF 0"
  "day-0001-01-01"  => "1=2 most n++ 1>5 +2 n+- #2 TFFTFTF 0"
  "day-2027-01-09"  => "-5 n-- 3|4 -4 most n+- 2|5 TFTTFTF 0"
  "day-2027-03-01"  => "4>2 most -1 n++ n-- 2|6 1=3 TFTTFFF 0"
  "day-2027-03-02"  => "2|6 #1 -4 0>5 0=6 3=4 -3 FFTTFFF 0"
  "day-2028-02-29"  => "-5 n+- #3 -6 most 0=6 1|5 FFTFFFT 0"
  "day-9999-12-31"  => "#2 n++ #1 4>0 n+- -6 0>4 FFFFFFT 0"
}

// A change to the dealer may spoil only a few of its deals, so this covers many.
test "the first seeds of each level give the rings that they always have" {
  set_time_limit(120s)
  (level, seed_count, checksum) = each(
    ("easy", 500, "712b0dcf7ac6c049"),
    ("medium", 200, "873a35de958852fb"),
    ("hard", 50, "a517bafdcbbfd99b"),
    ("fiendish", 20, "d4300f7e3af32044"),
  )
  rings = List.filled_by(seed_count, seed => ring_named("{level}-{seed}"))
  expect codec.hex(sha256.sha256(rings.join("\n"))[..8]) == checksum
}

// The tests above run as native code, and the page deals in JavaScript.
test "the page deals those same rings" with test_tabs {
  (code, shown, last_statement) = each(
    ("easy-999999", "TFFF", "Both my neighbors are right."),
    ("medium-999999", "FTTTFF", "Exactly two of the others are right."),
    ("hard-999999", "TFTFTFF", "Blue is right."),
    ("fiendish-999999", "TFFFFFTF", "Red or Orange is lying, or both are."),
    ("day-2027-01-09", "TFTTFTF", "Gold or Teal is lying, or both are."),
  )
  tab = open_tab("/?ring={code}")
  expect values(tab) == shown and tab.texts(css(".statement")).last() == last_statement
}

test "a record from an earlier visit is found under its ring's code" with test_tabs {
  tab = open_tab("/")
  tab.store(
    :local,
    "liars-carousel.records",
    """
      \{"by_code":\{"tour-2":\{"skips":4,"stars":1},"easy-0":\{"skips":3,"stars":2},
      "day-2027-01-09":\{"skips":5,"stars":2}}}
      """,
  )
  for (code, best) in [("tour-2", "4"), ("easy-0", "3"), ("day-2027-01-09", "5"), ("easy-1", "")] {
    tab.visit("/?ring={code}")
    expect text_of(tab, "#best") == best
  }
}
