// The laundry as it runs on the page: its figures, its speeds and its notices.
import test_tabs { becomes_true, css, wait }
import ./helpers/controls { choose_layout }
import ./helpers/figures { Tally, labels, tally }
import ./helpers/hands { drag_through }
import ./helpers/plans { backward_loop }
import ./helpers/tabs { open_paused, reload }
import ./world { World }

with test_tabs

test "the tally shows the laundry's own figures" {
  tab = open_paused()
  world = World.opening()
  pairs = world.laundry.pairs.size

  // It has run for 92 seconds, at 36 socks a second.
  singles = (3312 - 2 * pairs).with_commas()
  expect tab.texts(css(".equation")) == ["2 × {pairs} pairs + {singles} singles = 3,312 poured in"]
  expect tab.texts(css(".pace"))
    == ["{world.pace.percent() else -1}% find a twin within 30 seconds"]
}

test "the speed buttons set how fast socks are poured, and the sum always holds" {
  tab = open_paused()
  for (button, per_second) in [("¼×", 9), ("1×", 36), ("4×", 144), ("20×", 720), ("Pause", 0)] {
    before = tally(tab).poured
    tab.click(button)
    wait(2s)
    Tally { pairs, singles, poured } = tally(tab)
    expect (poured - before - 2 * per_second).abs() <= 3
    expect 2 * pairs + singles == poured
  }
}

test "the labels count the socks, and stay with the hall as it's dragged and zoomed" {
  tab = open_paused()
  laundry = World.opening().laundry
  expect tab.texts(css(".label")) == [
    "46,688 still to pour",
    "{laundry.pairs.size} pairs for the quilt",
    "{laundry.strays.size} straysTip back",
  ]

  before = tab.bounding_boxes(css(".label"))
  tab.point_at(css("canvas"), 330.0, 60.0)
  tab.pointer_down()
  tab.point_at(css("canvas"), 430.0, 110.0)
  tab.pointer_up()
  dragged = tab.bounding_boxes(css(".label"))
  expect (dragged[0].x - before[0].x).is_near(100.0, 0.5)
    and (dragged[0].y - before[0].y).is_near(50.0, 0.5)

  tab.click("Zoom in")
  zoomed = tab.bounding_boxes(css(".label"))
  expect (zoomed[0].y - zoomed[1].y).is_near(2.0 * (before[0].y - before[1].y), 1.0)
}

test "tipping the strays back takes them out of the sum, and puts them in the well" {
  tab = open_paused()
  Tally { pairs, singles, poured } = tally(tab)
  strays = World.opening().laundry.strays.size
  tab.click("Tip back")
  wait(200ms)
  expect tally(tab) == Tally { pairs, singles: singles - strays, poured: poured - strays }
  expect labels(tab).unpoured == 46_688 + strays
  expect tab.is_disabled("Tip back")
}

test "the belts run dry even if a loop keeps one color from the chute" {
  set_time_limit(5m)
  tab = open_paused()
  drag_through(tab, backward_loop)
  tab.pointer_up()
  for button in ["Color", "red", "orange", "yellow", "green", "pink"] { tab.click(button) }
  expect tab.texts(css(".choices [aria-pressed=true]")) == ["pink"]
  tab.set_frame_rate(4)
  tab.click("20×")
  wait(80s)
  expect tab.is_visible("The belts have run dry")
}

test "with the strays tipped back whenever that's offered, the quilt is finished" {
  set_time_limit(10m)
  tab = open_paused()
  choose_layout(tab, "Rainbow")
  reload(tab)
  tab.set_frame_rate(4)
  tab.click("20×")
  var tips = 0
  loop {
    while tab.count(css(".ending")) == 0 { wait(2s) }
    if not tab.is_visible("Tip them back in") { break }
    tab.click("Tip them back in")
    tips += 1
    expect tips <= 9
    wait(500ms)
  }

  expect tips >= 5
    and tab.texts(css(".ending > *")) == [
      "The quilt is finished",
      "Every twin has been found, and only 102 odd socks remain.",
      "Start a new load",
    ]

  expect tab.texts(css(".equation")) == ["2 × 24,949 pairs + 102 singles = 50,000 poured in"]
}

test "a loop that traps every sock brings a notice, which goes with the loop" {
  set_time_limit(5m)
  jam = "The belts are full, so the pouring has to wait. Are socks trapped on a loop?"
  tab = open_paused()
  choose_layout(tab, "Bare ring")
  drag_through(tab, backward_loop)
  tab.pointer_up()
  for button in ["Size", "medium", "large"] { tab.click(button) }
  expect tab.texts(css(".choices [aria-pressed=true]")) == ["small", "medium", "large"]
  expect not tab.is_visible(jam)
  tab.click("20×")
  expect becomes_true(20s, () => tab.is_visible(jam))

  tab.click("Pause")
  choose_layout(tab, "Bare ring")
  wait(300ms)
  expect not tab.is_visible(jam) and tally(tab).pairs == 609
}
