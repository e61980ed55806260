// The question that Play from here asks.
import test_tabs { BrowserTab, css, wait }
import ./helpers {
  agree, next_card, open_paused, open_sized, pick, press_keys, review_early, reviewed, skips,
  text_of,
}
import ./samples { five_skip_win }

with test_tabs

// One more Light would win tour-6.
const nearly_won = five_skip_win[..five_skip_win.size - 1]

// Taps this point of the screen, whatever is there.
fn tap_at(tab: BrowserTab, x: F64, y: F64) {
  // A dialog's backdrop counts as part of it.
  front = css(if tab.count(css("dialog")) == 0 { "html" } else { "dialog" })
  corner = tab.bounding_box(front)
  tab.finger_down(front, x - corner.x, y - corner.y)
  tab.finger_up()
}

test "tapping Review three times over doesn't cut the game short" {
  set_time_limit(120s)
  (width, height) = each((844, 390), (800, 380), (667, 375))
  tab = open_sized("tour-6", width, height, has_touch: true)
  press_keys(tab, nearly_won)
  tab.hover(review_early)
  button = tab.bounding_box(review_early)
  for _ in 0..3 {
    tap_at(tab, button.x + button.width * 0.9, button.y + button.height / 2.0)
    wait(600ms)
  }

  tab.reload()
  expect skips(tab) == "5" and next_card(tab) == "Pink"

  tab.press("v")
  tab.click("Play from here")
  expect tab.is_visible("Drop 9 visits?")
  tab.press("escape")
  expect tab.count(css("dialog")) == 0
    and text_of(tab, "#moment").contains("lap 2, you skipped Red")
  tab.click("Play from here")
  tab.click(agree)
  expect skips(tab) == "1" and next_card(tab) == "Red" and tab.is_visible("Run")
}

test "declining to play from here leaves the review as it was" {
  set_time_limit(120s)
  tab = reviewed("tour-6", "slsls")
  before = tab.screen()
  tab.press_in("Play from here", "enter")
  expect tab.is_visible("Drop 1 visit?")
  match each(0, 1, 2) {
    0 => tab.click("Cancel")
    1 => tab.press("enter")
    else => {
      // A tap outside the question answers nothing, and doesn't give the review its keys back.
      tap_at(tab, 5.0, 5.0)
      press_keys(tab, "left f escape")
    }
  }

  expect tab.screen() == before
}

test "Space presses neither of the question's buttons" {
  set_time_limit(120s)
  tab = reviewed("tour-6", "slsls")
  tab.click("Play from here")
  tab.press_in(each("Cancel", agree), "space")
  expect tab.is_visible("Drop 1 visit?")
}

test "F doesn't ask first, and nor does the button if it would drop nothing" {
  tab = reviewed("tour-6", "slsls")
  if each(true, false) {
    tab.press("f")
    expect skips(tab) == "2"
  } else {
    tab.press("right")
    tab.click("Play from here")
    expect skips(tab) == "3"
  }

  expect tab.count(css("dialog, .banner")) == 0
}

test "the question goes with its review" {
  tab = open_paused("tour-1")
  pick(tab, "Pointing Fingers")
  press_keys(tab, "slslsv")
  tab.click("Play from here")
  tab.back()
  expect tab.count(css("dialog")) == 0
  tab.forward()
  expect skips(tab) == "3"
}

test "on any screen, no run of taps in one place on Review or Play from here drops a visit" {
  set_time_limit(300s)
  (width, height) = each(
    (320, 448),
    (360, 640),
    (412, 900),
    (480, 300),
    (568, 320),
    (844, 390),
    (820, 1100),
    (1366, 700),
  )
  tab = open_sized("tour-6", width, height, has_touch: true)
  press_keys(tab, nearly_won)
  for label in [review_early, "Play from here"] {
    // Scrolling moves the button up the screen.
    for (across, down, scroll) in [(0.05, 0.2, 0.0), (0.5, 0.5, 120.0), (0.95, 0.8, 240.0)] {
      if label != review_early { tab.press("v") }
      tab.scroll_by(css("h1"), 0.0, scroll)
      tab.hover(label)
      button = tab.bounding_box(label)
      for _ in 0..3 {
        tap_at(tab, button.x + button.width * across, button.y + button.height * down)
        wait(600ms)
      }

      tab.reload()
      expect tab.count(css(".mark")) == nearly_won.size and skips(tab) == "5"
    }
  }
}
