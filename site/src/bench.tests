// Drawing, pointing and undoing with a mouse.
import shading { vec2 }
import test_tabs { css, wait }
import ./helpers/controls { choose_layout, open_rack_card }
import ./helpers/figures { labels, racks_left, saved_belts }
import ./helpers/hands { drag_through, point_in_hall, tap_in_hall }
import ./helpers/picture { color_in_hall, has_hue, is_brass, is_floor, is_rubber, redraw }
import ./helpers/plans { backward_loop }
import ./helpers/tabs { open_paused, open_with_gpu }
import ./world { World }

with test_tabs

test "a loop shows in chalk while it's drawn, then is built, given a rack, erased and brought back" {
  set_time_limit(10m)
  tab = open_with_gpu()
  middle = vec2(100.0, 94.0)
  drag_through(tab, [(130, 106), (130, 94), (88, 94)])
  redraw(tab)
  expect has_hue(color_in_hall(tab, middle + vec2(4.0, 1.2)), :blue)

  point_in_hall(tab, vec2(74.0, 76.0))
  redraw(tab)
  expect has_hue(color_in_hall(tab, middle + vec2(4.0, 1.2)), :teal)

  tab.pointer_up()
  tab.click("Place a rack")
  tap_in_hall(tab, middle)
  redraw(tab)
  expect is_rubber(color_in_hall(tab, middle + vec2(10.0, 0.0)))
    and is_brass(color_in_hall(tab, middle + vec2(0.0, -5.1)))
  expect racks_left(tab) == 12

  tab.click("Erase")
  point_in_hall(tab, middle + vec2(10.0, 0.0))
  redraw(tab)
  expect has_hue(color_in_hall(tab, middle + vec2(10.0, 0.8)), :red)

  tap_in_hall(tab, middle + vec2(10.0, 0.0))
  redraw(tab)
  expect is_floor(color_in_hall(tab, middle)) and racks_left(tab) == 13
  tab.click("Undo")
  expect racks_left(tab) == 12
}

test "a stroke that ends on the floor is refused, with the reason" {
  tab = open_paused()
  drag_through(tab, [(130, 106), (130, 94), (100, 94)])
  tab.pointer_up()
  wait(100ms)
  expect tab.is_visible("End on a belt, so that the socks can get back.")
    and tab.is_disabled("Undo")
}

test "a rack at a crossing and a loop through a rack are refused, with the reason" {
  tab = open_paused()
  tab.click("Place a rack")
  tap_in_hall(tab, vec2(111.0, 60.0))
  expect tab.has_text(css(".toasts"), "A belt would run under a rack")
  wait(5s)
  expect tab.count(css(".toast")) == 0

  tab.click("Draw a loop")
  drag_through(tab, [(130, 106), (124, 97), (104, 82), (96, 76), (84, 70), (74, 66)])
  tab.pointer_up()
  expect tab.has_text(css(".toasts"), "A belt would run under a rack")
  expect racks_left(tab) == 13 and tab.is_disabled("Undo")

  drag_through(tab, backward_loop)
  tab.pointer_up()
  expect tab.texts(css(".panel h2")) == ["Fork"] and not tab.is_disabled("Undo")
}

test "the menu lays out other belts, and Undo brings back the old ones" {
  tab = open_paused()
  for (layout, spare) in [("Rainbow", 12), ("Bare ring", 20)] {
    choose_layout(tab, layout)
    expect racks_left(tab) == spare
  }

  // Every sock on a loop or a rack has been dropped in the basket.
  wait(200ms)
  laundry = World.opening().laundry
  ring = layouts.bare_ring().belts[0]
  dropped = laundry.hanging() + laundry.riders.count(rider => not ring.has(rider.at))
  expect labels(tab).strays == laundry.strays.size + dropped
  tab.click("Undo")
  expect racks_left(tab) == 12
}

test "Undo goes back 100 steps, and no further" {
  set_time_limit(5m)
  tab = open_paused()
  choose_layout(tab, "Rainbow")
  wait(300ms)
  open_rack_card(tab, (159, 28))
  for _ in 0..101 { tab.click("Closed") }
  for _ in 0..100 { tab.click("Undo") }
  expect tab.is_disabled("Undo") and racks_left(tab) == 12
  expect tab.is_checked("Closed") and saved_belts(tab).closed.size == 1
  tab.press("ctrl+shift+z")
  expect not tab.is_checked("Closed") and saved_belts(tab).closed.is_empty()
}

test "a tool points at what's under the mouse now, after Escape has moved the hall" {
  tab = open_paused()
  drag_through(tab, [(120, 96), (120, 86)])
  tab.pointer_up()

  // The foot of the ring has been dragged up to here.
  point_in_hall(tab, vec2(108.0, 96.0))
  expect tab.count(css("canvas.over-something")) == 1
  tab.press("escape")
  expect tab.count(css("canvas.over-something")) == 0
}

type ViewChange = escape | resize | follow | zoom_button

test "however the hall moves under the mouse, nudging the mouse then changes nothing" {
  set_time_limit(5m)
  tab = open_paused()
  tab.click("Close")
  for change in ViewChange.all {
    for x in [100.0, 108.0, 130.0] {
      tab.resize(1440, 810)
      drag_through(tab, [(120, 96), (120, 86)])
      tab.pointer_up()
      point_in_hall(tab, vec2(F32(x), 96.0))
      match change {
        :escape => tab.press("escape")
        :resize => tab.resize(1100, 700)
        :follow => tab.press("f")
        :zoom_button => tab.press_in("Zoom in", "enter")
      }

      // The camera has settled by then.
      wait(3s)
      before = tab.count(css("canvas.over-something"))
      point_in_hall(tab, vec2(F32(x) + 0.2, 96.0))
      expect tab.count(css("canvas.over-something")) == before
      tab.press("escape")
    }
  }
}

test "the cursor shows that a rack's rim can be tapped, far as that is from the belt" {
  tab = open_paused()
  for (y, count) in [(100.8, 1), (100.3, 0)] {
    point_in_hall(tab, vec2(120.0, F32(y)))
    expect tab.count(css("canvas.over-something")) == count
  }
}
