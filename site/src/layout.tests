import test_tabs { BoundingBox, css, open_tab, wait }
import ./helpers { open_sized, press_keys, review_early, shade_button, step_through }

with test_tabs

fn is_inside(inner: BoundingBox, outer: BoundingBox) -> Bool {
  outer.x <= inner.x
    and inner.x + inner.width <= outer.x + outer.width
    and outer.y <= inner.y
    and inner.y + inner.height <= outer.y + outer.height
}

fn is_above(upper: BoundingBox, lower: BoundingBox) -> Bool { upper.y + upper.height <= lower.y }

test "the cards and the shade button fit on the screen together, and nothing overlaps" {
  set_time_limit(120s)
  (width, height) = each((360, 600), (800, 380), (820, 1100), (1366, 700))

  // These are the fullest rings of each card size.
  tab = open_tab("/?ring={each("tour-7", "tour-11")}")
  tab.click("Pause")
  tab.resize(width, height)
  wait(1s)

  screen = BoundingBox { x: 0.0, y: 0.0, width: F64(width), height: F64(height) }
  cards = tab.bounding_boxes(css(".seat"))
  statements = tab.bounding_boxes(css(".statement"))
  expect not tab.overflows_horizontally(css("html"))
  expect is_inside(tab.bounding_box(shade_button), screen)
  for i, card in cards {
    expect is_inside(card, screen) and is_inside(statements[i], card)
    expect not cards[..i].any(other => other.overlaps(card))
  }
}

test "on a phone, the end of a long statement isn't hidden behind its card's badge" {
  set_time_limit(120s)
  tab = open_tab("/?ring=fiendish-5002")
  tab.click("Pause")
  tab.resize(390, 700)
  wait(1s)

  statement = css("#blue .statement")
  expect tab.texts(statement) == ["Orange and Violet are both right or both lying."]
  expect not tab.bounding_box(statement).overlaps(tab.bounding_box(css("#blue .standing")))
}

// Between them, these Fiendish deals have every statement that the dealer can write.
const seeds_with_every_statement = [
  14, 73, 76, 79, 93, 100, 106, 107, 108, 156, 199, 206, 234, 260, 354, 396, 480, 513, 576, 577,
  583, 707, 787, 868, 1112, 1119, 1139, 1316, 1438,
]

test "every statement can be read in full, between its card's heading and its badge" {
  set_time_limit(300s)
  (width, height) = each((320, 568), (1366, 700))
  tab = open_sized("tour-1", width, height, has_touch: false)
  var seen = Set<Text>(), covered = Set<Text>()
  for seed in seeds_with_every_statement {
    tab.visit("/?ring=fiendish-{seed}")
    headings = tab.bounding_boxes(css(".heading .value"))
    boxes = tab.bounding_boxes(css(".statement"))
    badges = tab.bounding_boxes(css(".standing"))
    for i, words in tab.texts(css(".statement")) {
      seen.add(words)
      if not is_above(headings[i], boxes[i]) or not is_above(boxes[i], badges[i]) {
        covered.add(words)
      }
    }
  }

  // 16 name one card, 28 + 28 + 56 name two, and 7 name none.
  expect seen.size == 135
  expect covered == Set()
}

test "a small phone on its side shows the shade button" {
  set_time_limit(120s)
  tab = open_tab("/")
  tab.resize(568, 320)
  button = tab.bounding_box(shade_button)
  expect button.y + button.height <= 320.0
}

test "on a screen of any shape, the whole ring can be watched while the shade button is held" {
  set_time_limit(300s)
  tab = open_sized("day-2027-01-09", 1024, 700, has_touch: each(true, false))
  var misfits = List<(Int, Int)>()
  for width in [320, 375, 480, 568, 607, 608, 667, 800, 1024] {
    for height in [300, 360, 447, 448, 500, 553, 700] {
      // No phone is this small both ways.
      if max(width, height) < 448 { continue }
      tab.resize(width, height)
      screen = BoundingBox { x: 0.0, y: 0.0, width: F64(width), height: F64(height) }
      ring = tab.bounding_box(css(".carousel"))
      button = tab.bounding_box(shade_button)
      fits = is_inside(ring, screen) and is_inside(button, screen) and not ring.overlaps(button)
      if not fits or ring.width < 200.0 or tab.overflows_horizontally(css(".side")) {
        misfits.push((width, height))
      }
    }
  }

  expect misfits == []
}

test "the notice on coming back covers neither Run nor the shade button" {
  set_time_limit(120s)
  tab = open_tab("/?ring=tour-6")
  tab.click("Skip")
  for (width, height) in [(320, 448), (320, 568), (390, 700), (568, 320), (800, 380), (1366, 700)] {
    tab.resize(width, height)
    tab.reload()
    wait(1s)
    notice = tab.bounding_box(css(".toast"))
    expect ["Run", shade_button].all(button => not notice.overlaps(tab.bounding_box(button)))
  }
}

test "a review brings the ring and its stepping buttons onto the screen together" {
  set_time_limit(300s)
  tab = open_sized("tour-12", 320, 448, has_touch: true)
  step_through(tab, "lllslllsl")

  var misfits = List<(Int, Int, Text)>()
  for (width, height) in [(320, 448), (320, 568), (390, 700), (480, 300), (568, 320), (800, 380)] {
    tab.resize(width, height)
    screen = BoundingBox { x: 0.0, y: 0.0, width: F64(width), height: F64(height) }

    // The page has to be scrolled to reach each of these.
    for button in [review_early, "Show the best way", "Lap 2, Red, a missed skip, costing 2"] {
      tab.click(button)
      ring = tab.bounding_box(css(".carousel"))
      steps = tab.bounding_box(css(".stepping"))
      banner = tab.bounding_box(css(".banner"))
      fits = is_inside(ring, screen) and is_inside(steps, screen) and not ring.overlaps(steps)
      is_clear = not tab.bounding_boxes(css(".seat")).any(card => card.overlaps(banner))
      is_cut = [".side", ".slips", "html"].any(part => tab.overflows_horizontally(css(part)))
      if not fits or not is_clear or is_cut { misfits.push((width, height, button)) }
    }

    tab.click("Close")
  }

  expect misfits == []
}

test "on a phone, the ring and all of a win's buttons fit on the screen together" {
  set_time_limit(300s)
  tab = open_sized("tour-1", 360, 640, has_touch: each(true, false))
  var misfits = List<(Int, Int, Text)>()
  for (width, height) in [(360, 640), (375, 667), (390, 700), (412, 780), (640, 360)] {
    tab.resize(width, height)
    screen = BoundingBox { x: 0.0, y: 0.0, width: F64(width), height: F64(height) }

    // Each of these wins has its own remark.
    for keys in ["sl", "hsl", "ssssl"] {
      tab.visit("/?ring=tour-1")
      press_keys(tab, keys)
      wait(1s)
      ring = tab.bounding_box(css(".carousel"))
      buttons = tab.bounding_boxes(css(".victory button"))
      expect buttons.size == 6

      // The heading shows that the page didn't have to scroll.
      parts = buttons + [tab.bounding_box(css("h1"))]
      fits = parts.all(part => is_inside(part, screen) and not part.overlaps(ring))
      is_cut = [".victory", "html"].any(part => tab.overflows_horizontally(css(part)))
      if not fits or not is_inside(ring, screen) or is_cut { misfits.push((width, height, keys)) }
    }
  }

  expect misfits == []
}

test "a win that's made further down a phone's page brings the ring back onto the screen" {
  set_time_limit(120s)
  tab = open_sized("tour-1", 360, 640, has_touch: true)
  tab.click("Skip")
  tab.hover(css(".commentary"))
  expect tab.bounding_box(css(".carousel")).y < 0.0
  tab.click("Light")
  wait(1s)
  screen = BoundingBox { x: 0.0, y: 0.0, width: 360.0, height: 640.0 }
  expect tab.bounding_boxes(css(".carousel, .victory")).count(part => is_inside(part, screen)) == 2
}

test "a second click on a win's Back or Undo skip can't take a hint or restart the ring" {
  set_time_limit(120s)
  (width, height) = each((360, 640), (1366, 700))
  tab = open_sized("tour-1", width, height, has_touch: width == 360)
  press_keys(tab, "sl")
  wait(1s)
  pressed = [tab.bounding_box("Back"), tab.bounding_box("Undo skip")]
  tab.click("Back")
  for costly in ["Hint", "Restart", review_early] {
    expect not pressed.any(button => button.overlaps(tab.bounding_box(costly)))
  }
}
