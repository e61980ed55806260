import random
import test_tabs { css, open_tab, role, wait }
import ./helpers { is_shaded, next_card, shade_button, skips, values, wait_for_visits }

with test_tabs

test "left alone, the lamp flips each card in turn and the argument goes round" {
  tab = open_tab("/")
  for (card, after) in [
    ("Red", "FTF"), ("Blue", "FFF"), ("Gold", "FFT"), ("Red", "TFT"), ("Blue", "TTT"),
    ("Gold", "TTF"),
  ] {
    expect next_card(tab) == card
    wait_for_visits(tab, 1)
    expect values(tab) == after
  }
}

test "no card changes while the button is held" {
  tab = open_tab("/")
  tab.hover(shade_button)
  tab.pointer_down()
  wait_for_visits(tab, 4)
  expect is_shaded(tab) and values(tab) == "TTF"
  expect tab.texts(css("#red .visit")) == ["skipped"]

  tab.pointer_up()
  wait_for_visits(tab, 1)
  expect not is_shaded(tab) and values(tab) == "TFF"
}

test "a press that ends between two cards skips neither" {
  tab = open_tab("/")
  tab.key_down("space")
  wait(300ms)
  tab.key_up("space")
  wait_for_visits(tab, 1)
  expect values(tab) == "FTF"
}

test "the shade stays down until everything that holds it has let go" {
  tab = open_tab("/")
  tab.key_down("space")
  tab.click(shade_button)
  expect is_shaded(tab)
  tab.key_up("space")
  expect not is_shaded(tab)
}

test "the shade lifts when the pointer is let go somewhere else" {
  tab = open_tab("/")
  tab.hover(shade_button)
  tab.pointer_down()
  tab.hover(css("h1"))
  expect is_shaded(tab)
  tab.pointer_up()
  expect not is_shaded(tab)
}

test "the shade lifts when a touch is interrupted" {
  tab = open_tab("/")
  tab.finger_down(shade_button, 20.0, 20.0)
  expect is_shaded(tab)
  tab.cancel_touch()
  expect not is_shaded(tab)
}

test "Enter holds the button until it's let go, or the focus leaves" {
  tab = open_tab("/")
  tab.focus(shade_button)
  tab.key_down("enter")
  expect is_shaded(tab)
  tab.key_up("enter")
  expect not is_shaded(tab)
  tab.key_down("enter")
  tab.click(css("h1"))
  expect not is_shaded(tab)
}

test "leaving the tab lifts the shade, and the lamp waits" {
  tab = open_tab("/")
  tab.key_down("space")
  tab.hide()
  wait(1m)
  tab.show()
  wait(200ms)
  expect not is_shaded(tab) and next_card(tab) == "Red" and values(tab) == "TTF"
}

test "two fingers hold the shade until both have lifted" {
  tab = open_tab("/")
  tab.finger_down(shade_button, 20.0, 20.0, finger: 1)
  tab.finger_down(shade_button, 60.0, 20.0, finger: 2)
  tab.finger_up(finger: 1)
  expect is_shaded(tab)
  tab.finger_up(finger: 2)
  expect not is_shaded(tab)
}

test "Space in a dialog presses the dialog's button, and leaves the shade up" {
  tab = open_tab("/")
  tab.click(role(:button, "How to play"))
  tab.press_in("Close", "space")
  expect tab.count(css("dialog")) == 0 and not is_shaded(tab)
  wait_for_visits(tab, 1)
  expect skips(tab) == "0"
}

test "Space on a dialog's text doesn't leave the shade down" {
  tab = open_tab("/")
  tab.click(role(:button, "How to play"))
  tab.click(css("dialog h2"))
  tab.press("space")
  tab.press("escape")
  expect tab.count(css("dialog")) == 0 and not is_shaded(tab)
}

// While another mouse button is down, a browser reports the main one by mousedown and mouseup, and
// not by pointerdown and pointerup. A test can't hold another button, so it sends those itself.
test "the shade lifts with the main mouse button, though the right one is still down" {
  tab = open_tab("/")
  tab.hover(shade_button)
  tab.pointer_down()
  tab.fire_event(shade_button, "mouseup")
  wait_for_visits(tab, 1)
  expect skips(tab) == "0"
}

test "through any presses, the shade is down just while the main button, Space or Enter is" {
  set_time_limit(120s)
  tab = open_tab("/")
  tab.focus(shade_button)
  var rng = random.new(each(1, 2)), held = Set<Text>()
  inputs: List<Text> = ["main", "main", "right", "space", "enter"]
  for _ in 0..100 {
    input = inputs[rng.below(inputs.size)]
    is_press = not held.has(input)
    if is_press { held.add(input) } else { _ = held.swap_remove(input) }
    way = if is_press { "down" } else { "up" }
    match input {
      "main" => {
        if not held.has("right") { tab.fire_event(shade_button, "pointer{way}") }
        tab.fire_event(shade_button, "mouse{way}")
      }
      "right" => if not is_press and not held.has("main") {
        tab.fire_event(shade_button, "pointerup")
      }
      else => if is_press { tab.key_down(input) } else { tab.key_up(input) }
    }

    expect is_shaded(tab) == (held.has("main") or held.has("space") or held.has("enter"))
  }
}

test "a press that the browser doesn't follow off the button can't leave the shade stuck" {
  tab = open_tab("/")
  tab.hover(shade_button)
  tab.fire_event(shade_button, "mousedown")
  expect is_shaded(tab)
  tab.hover(css("h1"))
  expect not is_shaded(tab)
}

test "the mouse events that follow a tap leave the shade up" {
  tab = open_tab("/")
  tab.tap(shade_button)
  expect not is_shaded(tab)
}
