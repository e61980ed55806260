import test_tabs { BoundingBox, css, open_tab, wait }
import ./helpers { shade_button }

with test_tabs

fn is_inside(inner: BoundingBox, outer: BoundingBox) -> Bool {
  outer.x <= inner.x
    and inner.x + inner.width <= outer.x + outer.width
    and outer.y <= inner.y
    and inner.y + inner.height <= outer.y + outer.height
}

test "the cards and the shade button fit on the screen together, and nothing overlaps" {
  set_time_limit(120s)
  (width, height) = each((360, 600), (800, 380), (820, 1100), (1366, 700))

  // These are the fullest rings of each card size, and the second has the longest statement.
  tab = open_tab("/?ring={each("tour-7", "tour-11")}")
  tab.click("Pause")
  tab.resize(width, height)
  wait(1s)

  screen = BoundingBox { x: 0.0, y: 0.0, width: F64(width), height: F64(height) }
  cards = tab.bounding_boxes(css(".seat"))
  statements = tab.bounding_boxes(css(".statement"))
  expect not tab.overflows_horizontally(css("html"))
  expect is_inside(tab.bounding_box(shade_button), screen)
  for i, card in cards {
    expect is_inside(card, screen) and is_inside(statements[i], card)
    expect not cards[..i].any(other => other.overlaps(card))
  }
}

test "on a phone, the end of a long statement isn't hidden behind its card's badge" {
  set_time_limit(120s)
  tab = open_tab("/?ring=fiendish-5002")
  tab.click("Pause")
  tab.resize(390, 700)
  wait(1s)

  statement = css("#blue .statement")
  expect tab.texts(statement) == ["Orange and Violet are both right or both lying."]
  expect not tab.bounding_box(statement).overlaps(tab.bounding_box(css("#blue .standing")))
}
