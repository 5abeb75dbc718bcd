// The page has to fit its window, and what lies over the hall mustn't hide its labels or buttons.
import shading { vec2 }
import test_tabs { BoundingBox, BrowserTab, css, wait }
import ./helpers/controls { await_score, run_trial }
import ./helpers/figures { labels, racks_left, tally }
import ./helpers/hands { click_on_page, finger_tap, point_on_page, tap_in_hall }
import ./helpers/records { fill_book, full_book }
import ./helpers/tabs {
  open_paused, open_phone, open_running, phone_view, phone_window, resize, usual_window, view_in,
}
import ./plan/hall
import ./plan/layouts
import ./plan/plan { Refusal }
import ./rules/sock

with test_tabs

const laptops: List<(Int, Int)> = [(1366, 650), (1280, 720), (1440, 810)]

const well_label = css(".label", showing: "still to pour")
const strays_label = css(".label", showing: "Tip back")

fn is_inside(inner: BoundingBox, outer: BoundingBox) -> Bool {
  outer.x <= inner.x
    and outer.y <= inner.y
    and inner.x + inner.width <= outer.x + outer.width
    and inner.y + inner.height <= outer.y + outer.height
}

fn is_in_window(box: BoundingBox, window: (Int, Int)) -> Bool {
  is_inside(box, BoundingBox { x: 0.0, y: 0.0, width: F64(window.0), height: F64(window.1) })
}

// Each width with each height, but no screen is under 568 both ways.
fn windows_of(widths: [Int], heights: [Int]) -> List<(Int, Int)> {
  widths
    .flat_map(width => heights.map(height => (width, height)))
    .filter(((width, height)) => max(width, height) >= 568)
}

fn is_uncovered(tab: BrowserTab, label: Str) -> Bool {
  box = tab.bounding_box(label)
  is_inside(box, tab.bounding_box(css("canvas")))
    and not tab.bounding_boxes(css(".bar, .panel, .corner")).any(other => other.overlaps(box))
}

// Whether these parts of a card can all be read without scrolling it.
fn shows_all_of(tab: BrowserTab, card: Str, parts: Str) -> Bool {
  (frame, boxes) = (tab.bounding_box(css(card)), tab.bounding_boxes(css("{card} :is({parts})")))
  not boxes.is_empty() and boxes.all(box => is_inside(box, frame))
}

// ## Windows of any shape

// What's too tall for its place scrolls, so each of the targets can still be pressed.
fn expect_fit(tab: BrowserTab, windows: [(Int, Int)], targets: [Text]) {
  for window in windows {
    tab.resize(window.0, window.1)
    boxes = tab.bounding_boxes(css("header, .panel, .notices, .corner, footer"))
    for k, box in boxes {
      expect is_in_window(box, window) and not boxes[..k].any(other => other.overlaps(box))
    }

    expect not tab.overflows_horizontally(css("header, .panel, .ending, footer"))
    for target in targets { tab.hover(target) }
  }
}

test "in a window of any shape, the bars, a card and the notices all fit without overlapping" {
  set_time_limit(10m)
  tab = open_running(has_touch: each(false, true))
  tab.set_frame_rate(4)
  tab.click("20×")
  wait(80s)
  expect tab.is_visible("The belts have run dry")
  windows = windows_of(
    [320, 360, 390, 568, 601, 667, 844, 901, 1024, 1199, 1201, 1440],
    [320, 390, 568, 640, 810],
  )
  buttons: List<Text> = ["Close", "Tip them back in", "Start a new load"]
  expect_fit(tab, windows, buttons)

  tap_in_hall(tab, layouts.starter().belts[5].sign().at)
  tab.click("Stripe")
  expect_fit(tab, windows, buttons)
}

test "in a window of any shape, a result fits beside the other cards without overlapping" {
  set_time_limit(10m)
  tab = open_paused(has_touch: each(false, true))
  _ = run_trial(tab)
  windows: List<(Int, Int)> = [
    (320, 568), (390, 664), (568, 320), (844, 390), (768, 1024), (901, 600), (1024, 1366),
    (1201, 640), (1440, 810),
  ]

  targets = [css(".trial .close"), css(".score strong")]
  expect_fit(tab, windows, targets)
  tap_in_hall(tab, layouts.starter().belts[5].sign().at)
  tab.click("Stripe")
  expect_fit(tab, windows, targets)
}

// ## Small windows

test "on a phone and a small laptop, the first screen fits, and so does a fork's card" {
  set_time_limit(2m)
  window = each(phone_window, (960, 600))
  tab = open_paused(window: window, has_touch: each(false, true))
  expect ["header", ".guide", "footer"].all(part => tab.is_visible(css(part)))
  expect is_inside(tab.bounding_box("Zoom in"), tab.bounding_box(css(".corner")))
  expect_fit(tab, [window], ["Close", "Zoom in"])

  tab.click("Close")
  click_on_page(tab, view_in(window).on_page(layouts.starter().belts[2].sign().at))
  expect tab.is_visible("Fork")
  expect_fit(tab, [window], ["Close", "Zoom in"])
}

test "the guide doesn't cover the buttons that come when a load has run dry" {
  set_time_limit(3m)
  tab = open_phone()
  tab.tap("Guide")
  tab.set_frame_rate(4)
  tab.tap("20×")
  wait(80s)
  expect not tab.bounding_box(css(".ending")).overlaps(tab.bounding_box(css(".panel")))
}

test "on a phone that's turned sideways, the toolbar doesn't cover a fork's card" {
  tab = open_phone()
  finger_tap(tab, phone_view.on_page(layouts.starter().belts[2].sign().at))
  tab.resize(844, 390)
  wait(200ms)
  expect not tab.bounding_box(css(".panel")).overlaps(tab.bounding_box(css("footer")))
  tab.tap("pink")
  expect tab.texts(css(".choices [aria-pressed=true]")) == ["green", "teal", "blue", "pink"]
}

test "on a phone, the guide and a result leave the whole ring within reach" {
  set_time_limit(5m)
  tab = open_phone()
  foot_of_ring = F64(phone_view.on_page(vec2(120.0, 106.0 + hall.belt_radius)).y)
  tab.tap("Guide")
  expect tab.bounding_box(css(".panel")).y > foot_of_ring
  tab.tap("Trial")
  _ = await_score(tab)
  expect tab.bounding_box(css(".trial")).y > foot_of_ring

  // A result that has given way to a rack's card is brought back, and raised to show its chart.
  finger_tap(tab, phone_view.on_page(vec2(104.0, 82.0)))
  for button in ["Details", "More"] { tab.tap(button) }
  expect shows_all_of(tab, ".trial", ".lines")
}

test "a new load's question fits a phone, and a finger can answer either way" {
  set_time_limit(2m)
  window = each((320, 568), (568, 320))
  tab = open_paused(window: window, has_touch: true)
  for (answer, pairs) in [("Keep the quilt", 609), ("Throw it away", 0)] {
    tab.tap("Start over")
    tab.tap("A new load of socks")
    expect tab.bounding_boxes(css("dialog, dialog button")).all(box => is_in_window(box, window))
    expect not tab.overflows_horizontally(css("dialog"))
    tab.tap(answer)
    wait(1s)
    expect tally(tab).pairs == pairs
  }
}

test "the book fits a phone, where a finger can lay out and delete" {
  set_time_limit(5m)
  window = each((320, 568), (568, 320))
  tab = open_paused(window: window, has_touch: true)
  fill_book(tab)
  tab.tap("Record book")
  expect is_in_window(tab.bounding_box(css(".book")), window)
  expect not tab.overflows_horizontally(css(".book"))
  for button in ["Delete the fifth", "Delete it"] {
    // The page would take a quick tap in the same place for a double press.
    wait(1s)
    tab.tap(button)
  }

  wait(1s)
  expect tab.texts(css(".feat")) == full_book[..4]
  tab.tap("Lay out the first")
  expect racks_left(tab) == 12 and tab.count(css(".book")) == 0
}

// ## Every card, in every large window

// A window that's taller than it's wide doesn't show the whole hall.
fn large_windows() -> List<(Int, Int)> {
  windows_of([1280, 1366, 1536, 1920], [650, 690, 730, 768, 800, 801, 900, 901, 1280]) + laptops
}

// Checks the cards that are open, and leaves the window as it was. No size changes what the labels
// or a chart's line say.
fn expect_room_for_cards(tab: BrowserTab) {
  words = css(".label, figcaption p:first-child")
  before = tab.texts(words)
  for size in large_windows() {
    resize(tab, size)
    expect tab.texts(words) == before
    expect is_uncovered(tab, well_label) and is_uncovered(tab, strays_label)
    expect shows_all_of(tab, ".panel:not(.trial)", "h2, p, li, button, label, small")
    if tab.count(css(".lines")) > 0 {
      expect shows_all_of(tab, ".trial", ".score, .lines, figcaption p:first-child")
    }

    // Any nearer to the middle, a card would hide more of the belts.
    for card in tab.bounding_boxes(css(".panel")) {
      expect card.x + card.width <= 276.0 or card.x >= F64(size.0) - 300.0
    }
  }

  resize(tab, usual_window)
}

test "in any large window, the guide and the cards of racks and forks hide no label" {
  set_time_limit(10m)
  tab = open_paused(has_touch: each(false, true))
  expect tab.texts(well_label) == ["46,688 still to pour"]
  for tool in ["l", "r", "e"] {
    tab.press(tool)
    expect tab.is_visible(css(".guide"))
    expect_room_for_cards(tab)
  }

  tab.press("l")
  tap_in_hall(tab, vec2(104.0, 82.0))
  expect tab.is_visible("Peg rack")
  expect_room_for_cards(tab)
  tap_in_hall(tab, layouts.starter().belts[5].sign().at)
  for sorting in ["Coin", "Color", "Stripe", "Size"] {
    tab.click(sorting)
    expect_room_for_cards(tab)
  }
}

test "in any large window, a result shows its chart and its line, and hides no label" {
  set_time_limit(10m)
  tab = open_paused(has_touch: each(false, true))
  _ = run_trial(tab)
  expect tab.texts(css("figcaption p"))[0] == "215 misses: large pink checked sock"
  expect tab.texts(strays_label) == ["229 straysTip back"]
  expect_room_for_cards(tab)

  // Five figures make the strays' label as wide as it gets.
  tab.click("20×")
  wait(35s)
  tab.click("Pause")
  expect labels(tab).strays >= 10_000

  // A result is at its tallest when the belts have changed, and the longest name is under its
  // chart.
  tab.press("e")
  tap_in_hall(tab, vec2(104.0, 82.0))
  patterns = sock.all_patterns()
  longest = patterns.max_by(pattern => pattern.describe().size) else panic("there are no patterns")
  tab.click(css(".peg:nth-child({(patterns.find(longest) else 0) + 9})"))
  tab.hover("Trial")
  expect tab.is_visible(css(".changed")) and tab.has_text(css("figcaption"), longest.describe())
  expect_room_for_cards(tab)
}

// ## Refusals

const bare_floor = vec2(120.0, 96.0)

// The newest message can be read, and none covers any of these buttons.
fn expect_refusal_clear_of(tab: BrowserTab, buttons: Str) {
  expect is_inside(tab.bounding_box(css(".toast:first-child")), tab.bounding_box(css("canvas")))
  expect shows_all_of(tab, ".toasts", ".toast:first-child")
  boxes = tab.bounding_boxes(css(buttons))
  for toast in tab.bounding_boxes(css(".toast")) {
    expect not boxes.is_empty() and not boxes.any(box => box.overlaps(toast))
  }
}

test "a refusal covers no zoom or toolbar button, and on a laptop it leaves Tip back too" {
  set_time_limit(5m)
  tab = open_paused()
  _ = run_trial(tab)
  tab.click("Place a rack")
  for size in laptops + [(390, 800)] {
    resize(tab, size)
    point_on_page(tab, view_in(size).on_page(bare_floor))
    tab.click(css("canvas"))
    wait(500ms)
    expect tab.texts(css(".toast span")) == ["That has to be on a belt."]
    expect_refusal_clear_of(tab, "footer button, .corner button")
    if laptops.has(size) { expect_refusal_clear_of(tab, ".label button") }
    wait(4s)
  }
}

test "in a window of any shape, the newest of three refusals shows, and covers no button" {
  set_time_limit(10m)
  tab = open_paused(has_touch: each(false, true))
  longest = Refusal.all.max_by(refusal => refusal.message.size) else panic("there are none")

  // The first tap on this merge puts a rack where its belts join, and leaves no room for another.
  merge = vec2(74.0, 62.0)
  tab.click("Place a rack")
  tap_in_hall(tab, merge)
  for width in [320, 360, 390, 568, 600, 601, 667, 844, 900, 901, 1024, 1200, 1201, 1280, 1920] {
    resize(tab, usual_window)
    for point in [bare_floor, merge, merge] { tap_in_hall(tab, point) }
    wait(500ms)
    expect tab.texts(css(".toast span")) == [longest.message]
    for (_, height) in windows_of([width], [320, 390, 480, 568, 650, 720, 810, 1080, 1400]) {
      resize(tab, (width, height))
      expect_refusal_clear_of(tab, "footer button, .corner button")
      if width >= 1024 and height >= 568 { expect_refusal_clear_of(tab, ".label button") }
    }
  }
}
