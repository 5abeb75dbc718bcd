// Playing with only a keyboard.
import test_tabs { BrowserTab, css }
import ./looking { open_paused }

with test_tabs

// Moves the crosshair by this many presses of the arrows, to the right and down.
fn steer_by(tab: BrowserTab, across: Int, down: Int) {
  for _ in 0..across.abs() {
    tab.press(if across > 0 { "right" } else { "left" })
  }

  for _ in 0..down.abs() {
    tab.press(if down > 0 { "down" } else { "up" })
  }
}

test "the keyboard draws a loop, gives it a pattern and a rack, and erases it" {
  set_time_limit(5m)
  tab = open_paused()
  tab.press("tab")

  // A press is 3 of the hall's units, so this goes from (131, 106) by (89, 94) to (74, 76).
  steer_by(tab, 3, 14)
  tab.press("enter")
  for (across, down) in [(0, -4), (-14, 0), (0, -6), (-5, 0)] { steer_by(tab, across, down) }
  tab.press("enter")
  expect tab.texts(css(".panel [aria-pressed=true]")) == ["Coin"]
  tab.press_in("Size", "enter")
  expect tab.texts(css(".panel [aria-pressed=true]")) == ["Size", "medium"]

  tab.press_in(css("canvas"), "r")
  steer_by(tab, 10, 6)
  tab.press("enter")
  expect tab.texts(css("footer small")) == ["12 left"]
  tab.press("e")
  steer_by(tab, 4, 0)
  tab.press("space")
  expect tab.texts(css("footer small")) == ["13 left"]
}
