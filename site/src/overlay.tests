// What lies over the hall mustn't hide its labels or the buttons.
import shading { vec2 }
import test_tabs { BoundingBox, BrowserTab, css, wait }
import ./helpers/controls { run_trial }
import ./helpers/figures { labels }
import ./helpers/hands { point_on_page, tap_in_hall }
import ./helpers/tabs { open_paused, resize, usual_window, view_in }
import ./plan/layouts
import ./plan/plan { Refusal }
import ./rules/sock

with test_tabs

const laptops: List<(Int, Int)> = [(1366, 650), (1280, 720), (1440, 810)]

const well_label = css(".label", showing: "still to pour")
const strays_label = css(".label", showing: "Tip back")

fn is_inside(inner: BoundingBox, outer: BoundingBox) -> Bool {
  outer.x <= inner.x
    and outer.y <= inner.y
    and inner.x + inner.width <= outer.x + outer.width
    and inner.y + inner.height <= outer.y + outer.height
}

fn is_uncovered(tab: BrowserTab, label: Str) -> Bool {
  box = tab.bounding_box(label)
  is_inside(box, tab.bounding_box(css("canvas")))
    and not tab.bounding_boxes(css(".bar, .panel, .corner")).any(other => other.overlaps(box))
}

// Whether these parts of a card can all be read without scrolling it.
fn shows_all_of(tab: BrowserTab, card: Str, parts: Str) -> Bool {
  (frame, boxes) = (tab.bounding_box(css(card)), tab.bounding_boxes(css("{card} :is({parts})")))
  not boxes.is_empty() and boxes.all(box => is_inside(box, frame))
}

test "on a laptop, the first screen shows the whole guide and the well's label" {
  tab = open_paused()
  for size in laptops {
    resize(tab, size)
    expect tab.texts(well_label) == ["46,688 still to pour"] and is_uncovered(tab, well_label)
    expect shows_all_of(tab, ".guide", "h2, p, li")
  }
}

test "on a laptop, a result shows its chart and the line under it, and leaves the strays' label" {
  set_time_limit(5m)
  tab = open_paused()
  _ = run_trial(tab)
  for size in laptops {
    resize(tab, size)
    expect tab.texts(css("figcaption p"))[0] == "215 misses: large pink checked sock"
    expect shows_all_of(tab, ".trial", ".lines, figcaption p:first-child")
    expect tab.texts(strays_label) == ["229 straysTip back"] and is_uncovered(tab, strays_label)
  }
}

// ## Every card, in every large window

// A window that's taller than it's wide doesn't show the whole hall.
fn large_windows() -> List<(Int, Int)> {
  [1280, 1366, 1536, 1920].flat_map(width => {
    [650, 690, 730, 768, 800, 801, 900, 901, 1280].map(height => (width, height))
  })
}

// Checks the cards that are open, and leaves the window as it was.
fn expect_room_for_cards(tab: BrowserTab) {
  for size in large_windows() {
    resize(tab, size)
    expect is_uncovered(tab, well_label) and is_uncovered(tab, strays_label)
    expect shows_all_of(tab, ".panel:not(.trial)", "h2, p, li, button, label, small")
    if tab.count(css(".lines")) > 0 {
      expect shows_all_of(tab, ".trial", ".score, .lines, figcaption p:first-child")
    }

    // Any nearer to the middle, a card would hide more of the belts.
    for card in tab.bounding_boxes(css(".panel")) {
      expect card.x + card.width <= 276.0 or card.x >= F64(size.0) - 300.0
    }
  }

  resize(tab, usual_window)
}

test "in any large window, the guide and the cards of racks and forks hide no label" {
  set_time_limit(10m)
  tab = open_paused(has_touch: each(false, true))
  for tool in ["r", "e", "l"] {
    tab.press(tool)
    expect_room_for_cards(tab)
  }

  tap_in_hall(tab, vec2(104.0, 82.0))
  expect tab.is_visible("Peg rack")
  expect_room_for_cards(tab)
  tap_in_hall(tab, layouts.starter().belts[5].sign().at)
  for sorting in ["Coin", "Color", "Stripe", "Size"] {
    tab.click(sorting)
    expect_room_for_cards(tab)
  }
}

test "in any large window, a result shows its chart and its line, and hides no label" {
  set_time_limit(10m)
  tab = open_paused(has_touch: each(false, true))
  _ = run_trial(tab)
  expect_room_for_cards(tab)

  // Five figures make the strays' label as wide as it gets.
  tab.click("20×")
  wait(35s)
  tab.click("Pause")
  expect labels(tab).strays >= 10_000

  // A result is at its tallest when the belts have changed, and the longest name is under its
  // chart.
  tab.press("e")
  tap_in_hall(tab, vec2(104.0, 82.0))
  patterns = sock.all_patterns()
  longest = patterns.max_by(pattern => pattern.describe().size) else panic("there are no patterns")
  tab.click(css(".peg:nth-child({(patterns.find(longest) else 0) + 9})"))
  tab.hover("Trial")
  expect tab.is_visible(css(".changed")) and tab.has_text(css("figcaption"), longest.describe())
  expect_room_for_cards(tab)
}

// ## Refusals

const bare_floor = vec2(120.0, 96.0)

// The newest message can be read, and none covers any of these buttons.
fn expect_refusal_clear_of(tab: BrowserTab, buttons: Str) {
  expect is_inside(tab.bounding_box(css(".toast:first-child")), tab.bounding_box(css("canvas")))
  expect shows_all_of(tab, ".toasts", ".toast:first-child")
  boxes = tab.bounding_boxes(css(buttons))
  for toast in tab.bounding_boxes(css(".toast")) {
    expect not boxes.is_empty() and not boxes.any(box => box.overlaps(toast))
  }
}

test "a refusal covers no zoom or toolbar button, and on a laptop it leaves Tip back too" {
  set_time_limit(5m)
  tab = open_paused()
  _ = run_trial(tab)
  tab.click("Place a rack")
  for size in laptops + [(390, 800)] {
    resize(tab, size)
    point_on_page(tab, view_in(size).on_page(bare_floor))
    tab.click(css("canvas"))
    wait(500ms)
    expect tab.texts(css(".toast span")) == ["That has to be on a belt."]
    expect_refusal_clear_of(tab, "footer button, .corner button")
    if laptops.has(size) { expect_refusal_clear_of(tab, ".label button") }
    wait(4s)
  }
}

test "in a window of any shape, the newest of three refusals shows, and covers no button" {
  set_time_limit(10m)
  tab = open_paused(has_touch: each(false, true))
  longest = Refusal.all.max_by(refusal => refusal.message.size) else panic("there are none")

  // The first tap on this merge puts a rack where its belts join, and leaves no room for another.
  merge = vec2(74.0, 62.0)
  tab.click("Place a rack")
  tap_in_hall(tab, merge)
  for width in [320, 360, 390, 568, 600, 601, 667, 844, 900, 901, 1024, 1200, 1201, 1280, 1920] {
    resize(tab, usual_window)
    for point in [bare_floor, merge, merge] { tap_in_hall(tab, point) }
    wait(500ms)
    expect tab.texts(css(".toast span")) == [longest.message]
    for height in [320, 390, 480, 568, 650, 720, 810, 1080, 1400] {
      // No screen is this small both ways.
      if max(width, height) < 568 { continue }
      resize(tab, (width, height))
      expect_refusal_clear_of(tab, "footer button, .corner button")
      if width >= 1024 and height >= 568 { expect_refusal_clear_of(tab, ".label button") }
    }
  }
}
