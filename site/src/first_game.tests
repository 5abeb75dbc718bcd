// The first game in README.md, step by step.
import shading { vec2 }
import test_tabs { css, wait }
import ./helpers/controls { await_score, choose_layout }
import ./helpers/hands { click_on_page, point_on_page }
import ./helpers/tabs { open_paused, usual_window, view_in }

with test_tabs

test "the README's first game gets its score, in any laptop's window" {
  set_time_limit(5m)
  window = each(usual_window, (1280, 720), (1920, 1080))
  tab = open_paused(window: window)
  choose_layout(tab, "Bare ring")

  // The middle of the window is over (122, 64).
  point_on_page(tab, view_in(window).on_page(vec2(122.0, 22.0)))
  tab.pointer_down()
  point_on_page(tab, view_in(window).on_page(vec2(122.0, 106.0)))
  tab.pointer_up()
  expect tab.texts(css(".panel [aria-pressed=true]")) == ["Coin"]

  tab.click("Size")
  expect tab.is_visible("Patterns: 64 turn off, and 128 go straight on.")

  tab.click(css("footer button", showing: "Rack"))
  click_on_page(tab, view_in(window).window / 2.0)
  wait(300ms)
  expect tab.is_visible("64 patterns can come to its 6 pegs. The fewer, the better.")

  tab.click("Trial")
  expect await_score(tab) == "3,955"
  expect tab.texts(css(".score")) == ["3,955 socks paired within 30 seconds"]
}
