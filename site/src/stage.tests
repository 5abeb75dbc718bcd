// The laundry as it runs on the page: its figures, its speeds and its notices.
import test_tabs { BrowserTab, css, wait }
import ./helpers/figures { Tally, labels, tally }
import ./helpers/hands { drag_through, tap_in_hall }
import ./helpers/plans { backward_loop }
import ./helpers/tabs { open_paused, open_running }
import ./plan/layouts
import ./world { World }

with test_tabs

test "the tally shows the laundry's own figures" {
  tab = open_paused()
  world = World.opening()
  pairs = world.laundry.pairs.size

  // It has run for 92 seconds, at 36 socks a second.
  singles = (3312 - 2 * pairs).with_commas()
  expect tab.texts(css(".equation")) == ["2 × {pairs} pairs + {singles} singles = 3,312 poured in"]
  expect tab.texts(css(".pace"))
    == ["{world.pace.percent() else -1}% find a twin within 30 seconds"]
}

test "the speed buttons set how fast socks are poured, and the sum always holds" {
  tab = open_paused()
  for (button, per_second) in [("¼×", 9), ("1×", 36), ("4×", 144), ("20×", 720), ("Pause", 0)] {
    before = tally(tab).poured
    tab.click(button)
    wait(2s)
    Tally { pairs, singles, poured } = tally(tab)
    expect (poured - before - 2 * per_second).abs() <= 3
    expect 2 * pairs + singles == poured
  }
}

test "the labels count the socks, and stay with the hall as it's dragged and zoomed" {
  tab = open_paused()
  laundry = World.opening().laundry
  expect tab.texts(css(".label")) == [
    "46,688 still to pour",
    "{laundry.pairs.size} pairs for the quilt",
    "{laundry.strays.size} straysTip back",
  ]

  before = tab.bounding_boxes(css(".label"))
  tab.point_at(css("canvas"), 330.0, 60.0)
  tab.pointer_down()
  tab.point_at(css("canvas"), 430.0, 110.0)
  tab.pointer_up()
  dragged = tab.bounding_boxes(css(".label"))
  expect (dragged[0].x - before[0].x).is_near(100.0, 0.5)
    and (dragged[0].y - before[0].y).is_near(50.0, 0.5)

  tab.click("Zoom in")
  zoomed = tab.bounding_boxes(css(".label"))
  expect (zoomed[0].y - zoomed[1].y).is_near(2.0 * (before[0].y - before[1].y), 1.0)
}

test "tipping the strays back takes them out of the sum, and puts them in the well" {
  tab = open_paused()
  Tally { pairs, singles, poured } = tally(tab)
  strays = World.opening().laundry.strays.size
  tab.click("Tip back")
  wait(200ms)
  expect tally(tab) == Tally { pairs, singles: singles - strays, poured: poured - strays }
  expect labels(tab).unpoured == 46_688 + strays
  expect tab.is_disabled("Tip back")
}

test "the closing notice comes even if a loop keeps one color from the chute" {
  set_time_limit(5m)
  tab = open_paused()
  drag_through(tab, backward_loop)
  tab.pointer_up()
  for button in ["Color", "red", "orange", "yellow", "green", "pink"] { tab.click(button) }
  expect tab.texts(css(".choices [aria-pressed=true]")) == ["pink"]
  tab.set_frame_rate(4)
  tab.click("20×")
  wait(80s)
  expect tab.is_visible("The belts have run dry")
}

test "the bars and the guide fit a phone" {
  tab = open_paused()
  tab.resize(390, 800)
  wait(200ms)
  boxes = ["header", ".panel", "footer"].map(part => tab.bounding_box(css(part)))
  expect boxes.all(box => box.x >= 0.0 and box.x + box.width <= 390.0)
  expect not boxes[1].overlaps(boxes[0]) and not boxes[1].overlaps(boxes[2])
}

test "the toolbar doesn't cover the zoom buttons in a small laptop's window" {
  tab = open_paused()
  tab.resize(960, 600)
  wait(200ms)
  expect not tab.bounding_box("Zoom in").overlaps(tab.bounding_box(css("footer")))
}

test "in a window of any shape, the bars, a card and the notices all fit without overlapping" {
  set_time_limit(10m)
  tab = open_running(has_touch: each(false, true))
  tab.set_frame_rate(4)
  tab.click("20×")
  wait(80s)
  expect tab.is_visible("The belts have run dry")
  expect_fit_in_any_window(tab)

  tap_in_hall(tab, layouts.starter().belts[5].sign().at)
  tab.click("Stripe")
  expect_fit_in_any_window(tab)
}

fn expect_fit_in_any_window(tab: BrowserTab) {
  for width in [320, 360, 390, 568, 601, 667, 844, 901, 1024, 1199, 1201, 1440] {
    for height in [320, 390, 568, 640, 810] {
      // No screen is this small both ways.
      if max(width, height) < 568 { continue }
      tab.resize(width, height)
      boxes = tab.bounding_boxes(css("header, .panel, .notices, .corner, footer"))
      for k, box in boxes {
        expect box.x >= 0.0 and box.x + box.width <= F64(width)
        expect box.y >= 0.0 and box.y + box.height <= F64(height)
        expect not boxes[..k].any(other => other.overlaps(box))
      }

      // What's too tall for its place scrolls, so each of these can still be pressed.
      expect not tab.overflows_horizontally(css("header, .panel, .ending, footer"))
      for button in ["Close", "Tip them back in", "Start a new load"] { tab.hover(button) }
    }
  }
}
