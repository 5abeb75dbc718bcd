// Starting a new load, which throws the quilt away.
import shading { vec2 }
import test_tabs { css, wait }
import ./helpers/controls { choose_layout, choose_new_load }
import ./helpers/figures { Tally, hall_figures, racks_left, tally }
import ./helpers/hands { drag_through, tap_in_hall }
import ./helpers/plans { dip }
import ./helpers/tabs { open_paused }
import ./world { World }

with test_tabs

test "a new load asks first if there are pairs to lose, and only a yes takes them" {
  set_time_limit(2m)
  tab = open_paused()
  before = hall_figures(tab)
  choose_new_load(tab)
  expect hall_figures(tab) == before
  expect tab.texts(css("dialog p")) == ["The quilt's 609 pairs will be thrown away."]
  tab.click("Keep the quilt")
  wait(200ms)
  expect hall_figures(tab) == before and tab.count(css("dialog")) == 0

  choose_new_load(tab)
  tab.click("Throw it away")
  wait(200ms)
  expect tab.texts(css(".equation, .label, footer small")) == [
    "50,000 still to pour",
    "0 pairs for the quilt",
    "0 straysTip back",
    "2 × 0 pairs + 0 singles = 0 poured in",
    "13 left",
  ]

  expect tab.is_disabled("Undo")
  choose_new_load(tab)
  expect tab.count(css("dialog")) == 0
}

test "Escape declines, and no key works a shortcut behind the question" {
  set_time_limit(2m)
  tab = open_paused()
  drag_through(tab, [(120, 96), (120, 86)])
  tab.pointer_up()
  tab.click("Place a rack")
  tap_in_hall(tab, vec2(74.0, 63.0))
  wait(200ms)
  before = (tab.screen(), tab.texts(css("[aria-pressed=true]")), tab.bounding_boxes(css(".label")))
  expect racks_left(tab) == 12

  choose_new_load(tab)
  for key in ["e", "p", "f", "ctrl+z", "escape"] { tab.press(key) }
  wait(1s)
  expect tab.count(css("dialog")) == 0
  expect (tab.screen(), tab.texts(css("[aria-pressed=true]")), tab.bounding_boxes(css(".label")))
    == before

  // The shortcuts work again.
  tab.press("ctrl+z")
  expect racks_left(tab) == 13
}

test "the keyboard can answer either way, and Enter alone keeps the quilt" {
  set_time_limit(2m)
  tab = open_paused()
  for (keys, pairs) in [("enter", 609), ("tab space", 0)] {
    tab.press_in("Start over", "enter")
    for key in ["end", "enter"] { tab.press(key) }
    expect tab.is_visible("Start a new load?")
    for key in keys.split(' ') { tab.press(key) }
    wait(1s)
    expect tally(tab).pairs == pairs and tab.is_focused("Start over")
  }
}

test "the belts wait for the answer, so the count stays true, and then run on" {
  set_time_limit(2m)
  tab = open_paused()
  tab.click("20×")
  wait(1s)
  choose_new_load(tab)
  wait(2s)
  pairs = tally(tab).pairs
  expect tab.texts(css("dialog p"))
    == ["The quilt's {pairs.with_commas()} pairs will be thrown away."]
  tab.click("Keep the quilt")
  wait(1s)
  expect tally(tab).pairs != pairs
}

test "a whole load runs dry, and a new one can be started" {
  set_time_limit(3m)
  tab = open_paused()
  tab.set_frame_rate(4)
  tab.click("20×")
  wait(80s)
  Tally { pairs, singles, poured } = tally(tab)
  expect poured == 50_000 == 2 * pairs + singles
  twins_left = (singles - World.opening().odd_socks) / 2
  expect tab.texts(css(".ending p"))
    == ["The strays could still make {twins_left.with_commas()} pairs."]

  tab.click("Pause")
  tab.click("Start a new load")
  expect tab.texts(css("dialog p")) == ["The quilt's 13,246 pairs will be thrown away."]
  tab.click("Keep the quilt")
  wait(1s)
  expect tally(tab) == Tally { pairs, singles, poured } and tab.count(css(".ending")) == 1

  tab.click("Start a new load")
  tab.click("Throw it away")
  wait(500ms)
  expect tally(tab) == Tally { pairs: 0, singles: 0, poured: 0 } and tab.count(css(".ending")) == 0
}

test "a new load runs on the player's own belts, forks and racks" {
  tab = open_paused()
  choose_layout(tab, "Bare ring")
  drag_through(tab, dip)
  tab.pointer_up()
  for button in ["Size", "small", "large", "Place a rack"] { tab.click(button) }
  tap_in_hall(tab, vec2(115.0, 60.0))

  choose_new_load(tab)
  tab.click("Throw it away")
  wait(200ms)
  expect tally(tab) == Tally { pairs: 0, singles: 0, poured: 0 }
  tab.click("20×")
  wait(2s)

  // The card and the tally are both of the laundry. Its only rack has made every pair.
  expect tab.count(css(".pegs li")) == tab.count(css(".pegs li[aria-label^=large]")) > 0
  expect tab.texts(css(".panel p"))[1].starts_with("It has made {tally(tab).pairs} pairs from")
}
