// Zooming with the buttons. test/wheel.mjs has the wheel, and views/hall_canvas.tests the fingers.
import test_tabs { css }
import ./helpers/tabs { open_paused }

with test_tabs

test "Zoom in works five times, and Escape brings back the opening view" {
  set_time_limit(2m)
  tab = open_paused()
  opening = tab.bounding_boxes(css(".label"))
  for _ in 0..5 {
    expect not tab.is_disabled("Zoom in")
    tab.click("Zoom in")
  }

  expect tab.is_disabled("Zoom in") and tab.bounding_boxes(css(".label")) != opening
  tab.press("escape")
  expect not tab.is_disabled("Zoom in") and tab.bounding_boxes(css(".label")) == opening
}
