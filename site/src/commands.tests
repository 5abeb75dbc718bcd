// Playing with only a keyboard.
import shading { vec2 }
import test_tabs { css, wait }
import ./helpers/controls { choose_layout }
import ./helpers/figures { racks_left, remains }
import ./helpers/hands { click_on_page, point_on_page, steer_by, tap_in_hall, touch }
import ./helpers/tabs { open_paused, opening_view }

with test_tabs

test "the keyboard draws a loop, gives it a pattern and a rack, and erases it" {
  set_time_limit(5m)
  tab = open_paused()
  tab.press("tab")

  // A press is 3 of the hall's units, so this goes from (131, 106) by (89, 94) to (74, 76).
  steer_by(tab, 3, 14)
  tab.press("enter")
  for (across, down) in [(0, -4), (-14, 0), (0, -6), (-5, 0)] { steer_by(tab, across, down) }
  tab.press("enter")
  expect tab.texts(css(".panel [aria-pressed=true]")) == ["Coin"]
  tab.press_in("Size", "enter")
  expect tab.texts(css(".panel [aria-pressed=true]")) == ["Size", "medium"]

  tab.press_in(css("canvas"), "r")
  steer_by(tab, 10, 6)
  tab.press("enter")
  expect racks_left(tab) == 12
  tab.press("e")
  steer_by(tab, 4, 0)
  tab.press("space")
  expect racks_left(tab) == 13
}

test "with each tool, on each kind of thing, Enter does what a click does" {
  set_time_limit(10m)
  (by_mouse, by_keys) = (open_paused(), open_paused())
  for tool in ["l", "r", "e"] {
    // These are a rack, a sign, a loop, the ring and the floor, in presses from the middle.
    for (across, down) in [(1, 4), (-8, -2), (-10, 1), (-16, 3), (0, 10)] {
      for tab in [by_mouse, by_keys] {
        tab.press("escape")
        tab.press(tool)
      }

      on_page = opening_view.window / 2.0 + vec2(F32(across), F32(down)) * 16.0
      click_on_page(by_mouse, on_page)
      by_keys.focus(css("canvas"))
      steer_by(by_keys, across, down)
      by_keys.press("enter")

      // On a belt that began a loop, and a loop that goes nowhere is a tap.
      if tool == "l" { by_keys.press("enter") }
      wait(200ms)
      outcome = css(".panel, footer, .equation, .label, .toasts")
      expect by_keys.texts(outcome) == by_mouse.texts(outcome)
    }
  }
}

test "a second Enter with the eraser isn't held back, as a second tap would be" {
  set_time_limit(2m)
  tab = open_paused()
  for key in ["tab", "e"] { tab.press(key) }

  // This is the rack at (126, 75). Each reading takes a fifth of a second.
  steer_by(tab, 1, 4)
  for left in [(235, 5, 14), (314, 4, 14)] {
    tab.press("enter")
    expect remains(tab) == left
  }
}

test "the crosshair shows while the keys have the hall, and a mouse doesn't spoil their loop" {
  set_time_limit(5m)
  tab = open_paused()
  expect tab.count(css(".crosshair")) == 0
  tab.press("tab")
  expect tab.texts(css(".crosshair")) == ["Arrows move, and Enter uses the tool"]

  // This is the ring's left side, and the loop goes straight across to another.
  steer_by(tab, -16, 3)
  tab.press("enter")
  tab.point_at(css("canvas"), 1200.0, 200.0)
  steer_by(tab, 7, 0)
  expect tab.texts(css(".crosshair")) == ["Enter on a belt ends the loop"]
  tab.press("enter")
  expect tab.texts(css(".panel h2")) == ["Fork"]

  // Leaving the hall calls off a loop.
  tab.press("ctrl+z")
  tab.press("enter")
  steer_by(tab, -7, 0)
  tab.press("tab")
  expect tab.count(css(".crosshair")) == 0
  for _ in 0..2 { tab.press_in(css("canvas"), "enter") }
  expect tab.is_disabled("Undo")
}

test "after a click on the hall, Space does nothing, and Enter only shows the crosshair" {
  set_time_limit(2m)
  tab = open_paused()
  tab.press("e")
  choose_layout(tab, "Rainbow")
  tap_in_hall(tab, vec2(185.0, 60.0))
  before = remains(tab)
  expect (before.1, before.2) == (7, 12)
  for (key, crosshairs) in [("space", 0), ("space", 0), ("enter", 1)] {
    tab.press(key)
    expect remains(tab) == before and tab.count(css(".crosshair")) == crosshairs
  }

  tab.press("space")
  after = remains(tab)
  expect (after.1, after.2) == (6, 13)
}

type Hiding = click | nudge | touch | leave_and_return

test "however the crosshair went, with each tool, Space does nothing and Enter only shows it" {
  set_time_limit(10m)
  tab = open_paused(has_touch: true)
  outcome = css(".panel, footer, .equation, .label, .toasts")
  floor = opening_view.on_page(vec2(185.0, 60.0))
  for tool in ["l", "r", "e"] {
    for hiding in Hiding.all {
      for key in ["escape", tool] { tab.press(key) }

      // This is a loop, on which every tool has something to do.
      tab.focus(css("canvas"))
      steer_by(tab, -10, 1)
      expect tab.count(css(".crosshair")) == 1
      match hiding {
        :click => tap_in_hall(tab, vec2(215.0, 60.0))
        :nudge => point_on_page(tab, floor)
        :touch => {
          touch(tab, floor)
          tab.cancel_touch()
        }
        :leave_and_return => for target in ["Trial", css("canvas")] { tab.focus(target) }
      }

      // A refusal's message has gone by then.
      wait(4s)
      before = tab.texts(outcome)
      tab.press("space")
      expect tab.count(css(".crosshair")) == 0
      tab.press("enter")
      wait(200ms)
      expect tab.texts(css(".crosshair")) == ["Arrows move, and Enter uses the tool"]
      expect tab.texts(outcome) == before and tab.is_disabled("Undo")
    }
  }
}

test "an arrow moves the hall a little, and with Shift by a tenth of the window" {
  tab = open_paused()
  before = tab.bounding_boxes(css(".label"))[0]
  tab.press_in(css("canvas"), "right")
  tab.press("shift+down")
  after = tab.bounding_boxes(css(".label"))[0]
  expect (before.x - after.x).is_near(16.0, 0.5) and (before.y - after.y).is_near(81.0, 0.5)
}

test "the keys pick up tools, and the guide has advice for each until it's closed" {
  tab = open_paused()
  expect tab.texts(css(".advice strong"))[0] == "Drag from a belt to a belt"
  tab.press("r")
  expect tab.texts(css(".advice strong")) == ["Tap a belt"]
  tab.press("e")
  expect tab.texts(css(".advice strong")) == ["Tap a rack or a loop"]
  tab.click("Close")
  expect tab.count(css(".advice")) == 0
  tab.press("f")
  wait(200ms)
  expect tab.texts(css(".panel h2")) == ["Following"]
  tab.press("escape")
  tab.click("Guide")
  expect tab.texts(css(".advice strong"))[0] == "Drag from a belt to a belt"
}
