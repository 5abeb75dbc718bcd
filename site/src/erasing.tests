// What the eraser takes, by mouse and by finger.
import random
import shading { Vec2, vec2 }
import test_tabs { BrowserTab, css, wait }
import ./editor { Editor }
import ./helpers/controls { choose_layout, flip }
import ./helpers/figures { counts_at, racks_left, remains, saved_belts }
import ./helpers/hands { click_on_page, drag_through, finger_tap, point_in_hall, tap_in_hall }
import ./helpers/picture { color_in_hall, has_hue, is_rubber, redraw }
import ./helpers/plans { bridging_loop }
import ./helpers/tabs { open_paused, open_with_gpu, opening_view, phone_view, phone_window, resize }
import ./plan/blueprint { Blueprint }
import ./plan/layouts
import ./viewpoint { Viewpoint }

with test_tabs

type Hand = mouse | finger

fn Hand.viewpoint(self) -> Viewpoint {
  if self == :mouse { opening_view } else { phone_view }
}

fn Hand.tap(self, tab: BrowserTab, point: Vec2) {
  on_page = @viewpoint().on_page(point)
  if self == :mouse { click_on_page(tab, on_page) } else { finger_tap(tab, on_page) }
}

// Draws a loop along the stroke, if it has any points, and picks up the eraser.
fn open_with_eraser(hand: Hand, stroke: [(Int, Int)] = []) -> BrowserTab {
  tab = open_paused(has_touch: hand == :finger)
  if not stroke.is_empty() {
    drag_through(tab, stroke)
    tab.pointer_up()
  }

  if hand == :finger { resize(tab, phone_window) }
  tab.press("e")
  wait(200ms)
  tab
}

test "on a bridge, the eraser takes the loop that's on top" {
  set_time_limit(2m)
  hand = each(Hand.all)
  tab = open_with_eraser(hand, stroke: bridging_loop)
  hand.tap(tab, vec2(111.0, 35.0))
  expect remains(tab) == (229, 5, 13)
  expect saved_belts(tab) == Blueprint.of(layouts.starter())
  tab.resize(1440, 810)
  tab.press("l")
  expect counts_at(tab, (104, 82)) == (127, 1041)
}

test "where the lower loop shows, the eraser takes it and what rests on it, and not the bridge" {
  set_time_limit(2m)
  tab = open_with_eraser(:mouse, stroke: bridging_loop)
  bridge = saved_belts(tab).loops.last()
  Hand.mouse.tap(tab, vec2(97.0, 47.0))
  expect remains(tab) == (567, 4, 15) and saved_belts(tab).loops.last() == bridge
}

test "where a loop goes under the ring, the eraser takes nothing, and holds back no tap beside it" {
  set_time_limit(2m)
  tab = open_with_eraser(:mouse)
  tap_in_hall(tab, vec2(164.0, 60.0))
  expect tab.is_disabled("Undo") and racks_left(tab) == 13
  tap_in_hall(tab, vec2(160.0, 60.0))
  expect remains(tab) == (354, 4, 14)
}

// ## The edges of a rack

test "on a rack's rim or the end of its barrier, the eraser takes only the rack" {
  set_time_limit(2m)
  (is_closed, point) = each((false, vec2(57.7, 7.3)), (true, vec2(58.0, 7.0)))
  tab = open_paused()
  if is_closed { flip(tab, (54, 11)) }
  tab.press("e")
  tap_in_hall(tab, point)
  expect remains(tab) == (235, 5, 14)
}

test "on the belt beside a rack, the eraser takes the loop with its rack" {
  set_time_limit(2m)
  tab = open_with_eraser(:mouse)
  tap_in_hall(tab, vec2(64.0, 7.0))
  expect remains(tab) == (383, 4, 14)
}

test "with the other tools, a click on the end of a barrier opens the rack's card" {
  set_time_limit(2m)
  tab = open_paused()
  flip(tab, (54, 11))
  for tool in ["l", "r"] {
    tab.click("Close")
    wait(1s)
    tab.press(tool)
    tap_in_hall(tab, vec2(58.0, 7.0))
    wait(300ms)
    expect tab.texts(css(".panel h2")) == ["Peg rack"] and tab.is_checked("Closed")
    expect tab.count(css(".toast")) == 0 and remains(tab) == (229, 5, 13)
  }
}

// ## Double taps

fn Hand.double_tap(self, tab: BrowserTab, point: Vec2) {
  @tap(tab, point)
  wait(150ms)
  @tap(tab, point)
}

test "a double tap with the eraser takes only the rack, and a later tap takes its loop" {
  set_time_limit(2m)
  (hand, rack) = (each(Hand.all), vec2(104.0, 82.0))
  tab = open_with_eraser(hand)
  hand.double_tap(tab, rack)
  expect remains(tab) == (235, 5, 14)
  wait(1s)
  hand.tap(tab, rack)
  expect remains(tab) == (567, 3, 15)

  // Each was one step.
  tab.press("ctrl+z")
  expect remains(tab) == (567, 5, 14)
  tab.press("ctrl+z")
  expect remains(tab) == (567, 5, 13) and tab.is_disabled("Undo")
}

test "a double tap on a bridge takes only the bridge" {
  set_time_limit(2m)
  hand = each(Hand.all)
  tab = open_with_eraser(hand, stroke: bridging_loop)
  hand.double_tap(tab, vec2(111.0, 35.0))
  expect remains(tab) == (229, 5, 13)
}

test "the eraser takes two racks that are far apart, however quickly they're clicked" {
  set_time_limit(2m)
  tab = open_with_eraser(:mouse)
  for rack in [vec2(104.0, 82.0), vec2(54.0, 11.0)] { tap_in_hall(tab, rack) }
  expect remains(tab) == (241, 5, 15)
}

// Three of these are by one rack, at 19, 21 and 38 pixels from the first.
fn targets(hand: Hand) -> List<Vec2> {
  offsets: List<Vec2> = [Vec2.zero(), vec2(19.0, 0.0), vec2(-15.0, -15.0), vec2(38.0, 0.0)]
  offsets.map(offset => vec2(104.0, 82.0) + offset / hand.viewpoint().scale()) + [vec2(140.0, 50.0)]
}

test "in any burst of taps, just those within half a second and 20 pixels of an erasure do nothing" {
  set_time_limit(10m)
  hand = each(Hand.all)
  (tab, points) = (open_with_eraser(hand), targets(hand))
  var rng = random.new(1), now = 0, ignored = 0
  for _ in 0..25 {
    var model = Editor.new(layouts.starter()), erasures = List<(Int, Vec2)>()
    model.pick_up(:erase)
    choose_layout(tab, "A few loops")
    wait(1s)
    for _ in 0..5 {
      (pause, point) = ([0, 160, 160, 470, 530][rng.below(5)], points[rng.below(points.size)])
      wait(Duration.from_ms(pause))
      now += pause
      hand.tap(tab, point)
      is_too_soon = erasures.any(((time, at)) => {
        now - time <= 500 and (at - point).length() * hand.viewpoint().scale() <= 20.0
      })

      revision = model.revision
      if is_too_soon { ignored += 1 } else { model.tap(point) }
      if model.revision > revision { erasures.push((now, point)) }
      expect saved_belts(tab) == Blueprint.of(model.plan)
    }
  }

  expect ignored >= 10
}

test "a click that erased nothing holds back no other, and one that did holds back every tool" {
  set_time_limit(2m)
  tab = open_with_eraser(:mouse)

  // The first is on the ring, just beside the rack.
  for x in [126.0, 124.0] { tap_in_hall(tab, vec2(F32(x), 106.0)) }
  tab.press("r")
  tap_in_hall(tab, vec2(124.0, 106.0))
  expect remains(tab) == (235, 5, 14)
  wait(1s)
  tap_in_hall(tab, vec2(124.0, 106.0))
  expect remains(tab) == (235, 5, 13)
}

test "the picture has the bridge on top, and the eraser's chalk marks it and not the loop below" {
  set_time_limit(10m)
  tab = open_with_gpu()
  drag_through(tab, bridging_loop)
  tab.pointer_up()
  tab.press("e")
  point_in_hall(tab, vec2(111.0, 35.0))
  redraw(tab)

  // The bridge has no socks yet, and the lower loop has no red ones.
  is_chalked = [vec2(84.8, 65.0), vec2(91.8, 62.0)].map(at => has_hue(color_in_hall(tab, at), :red))
  expect is_chalked == [true, false] and is_rubber(color_in_hall(tab, vec2(111.0, 35.8)))
}
