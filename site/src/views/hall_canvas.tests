// Playing with fingers, on a phone.
import shading { Vec2, vec2 }
import test_tabs { BrowserTab, css, wait }
import ../helpers/figures { racks_left }
import ../helpers/hands { finger_tap, slide, touch }
import ../helpers/picture { color_in_hall, has_hue, is_floor, redraw }
import ../helpers/tabs { open_phone, open_with_gpu, opening_view, phone_view }
import ../plan/hall
import ../plan/layouts
import ../tracking
import ../world { World }

with test_tabs

// Draws a whole loop, and leaves the finger down at its end.
fn trace_loop(tab: BrowserTab) {
  touch(tab, phone_view.on_page(vec2(130.0, 106.0)))
  for point in [vec2(130.0, 94.0), vec2(88.0, 94.0), vec2(74.0, 76.0)] {
    slide(tab, phone_view.on_page(point))
  }
}

// Two labels stand at known places in the hall, so they show where the camera is.
fn expect_view(
  tab: BrowserTab,
  shift: Vec2 = Vec2.zero(),
  zoom: F32 = 1.0,
  about: Vec2 = Vec2.zero(),
) {
  places = [
    hall.well - vec2(8.0, hall.well_radius + 3.0),
    hall.quilt + vec2(0.0, hall.quilt_radius + 0.5),
  ]

  for k, box in tab.bounding_boxes(css(".label"))[..2] {
    seen = vec2(F32(box.x + box.width / 2.0), F32(box.y + box.height / 2.0))
    wanted = about + (phone_view.on_page(places[k]) - about) * zoom + shift
    expect (seen - wanted).length() < 1.0
  }
}

// This is open floor, inside the ring.
fn floor() -> Vec2 { phone_view.on_page(vec2(120.0, 96.0)) }

test "a finger draws a loop, and taps give it a pattern and a rack, and erase it" {
  tab = open_phone()
  trace_loop(tab)
  tab.finger_up()
  expect tab.texts(css(".panel [aria-pressed=true]")) == ["Coin"]
  expect_view(tab)
  for button in ["Stripe", "candy", "plain"] { tab.tap(button) }
  expect tab.texts(css(".choices [aria-pressed=true]"))
    == ["banded", "pinstriped", "zigzag", "candy"]

  tab.tap("Place a rack")
  finger_tap(tab, phone_view.on_page(vec2(100.0, 94.0)))
  expect racks_left(tab) == 12
  tab.tap("Erase")
  finger_tap(tab, phone_view.on_page(vec2(110.0, 94.0)))
  expect racks_left(tab) == 13
}

test "a tap on a belt follows the sock that's there, and draws nothing" {
  tab = open_phone()
  world = World.opening()
  point = world.place_of(world.plan.belts[3].first + 20)
  sock = tracking.sock_near(world, point) else panic("the belts are empty")
  finger_tap(tab, phone_view.on_page(point))
  wait(200ms)
  expect tab.texts(css(".portrait")) == ["A {sock.pattern.describe()}"] and tab.is_disabled("Undo")
}

test "a finger on the floor drags the hall" {
  tab = open_phone()
  touch(tab, floor())
  slide(tab, floor() + vec2(60.0, -90.0))
  tab.finger_up()
  expect_view(tab, shift: vec2(60.0, -90.0))
  expect tab.is_disabled("Undo")
}

test "a pinch zooms about the point between the fingers, even if they land on a belt" {
  set_time_limit(2m)
  (gap, zoom) = each((F32(100.0), F32(2.0)), (F32(30.0), F32(0.6)))
  middle = each(floor(), phone_view.on_page(vec2(120.0, 106.0)))
  tab = open_phone()
  for finger, side in [F32(-1.0), 1.0] {
    touch(tab, middle + vec2(side * 50.0, 0.0), finger: finger + 1)
  }

  for finger, side in [F32(-1.0), 1.0] {
    slide(tab, middle + vec2(side * gap, 0.0), finger: finger + 1)
  }

  for finger in 1..=2 { tab.finger_up(finger: finger) }
  expect_view(tab, zoom: zoom, about: middle)
  expect tab.is_disabled("Undo") and tab.count(css(".panel")) == 0
}

test "a second finger calls off a loop, and the one that's left drags the hall" {
  tab = open_phone()
  trace_loop(tab)

  // This is on a belt, where a first finger would draw.
  touch(tab, phone_view.on_page(vec2(130.0, 106.0)), finger: 2)
  tab.finger_up(finger: 1)
  slide(tab, phone_view.on_page(vec2(130.0, 106.0)) + vec2(0.0, -100.0), finger: 2)
  tab.finger_up(finger: 2)
  expect_view(tab, shift: vec2(0.0, -100.0))
  expect tab.is_disabled("Undo") and tab.count(css(".panel")) == 0
}

test "two fingers that touch and lift aren't a tap, so they erase nothing" {
  tab = open_phone()
  starter = layouts.starter()
  rack = phone_view.on_page(starter.spot(starter.racks[3]).at)
  tab.tap("Erase")
  touch(tab, floor())
  touch(tab, rack, finger: 2)
  for finger in 1..=2 { tab.finger_up(finger: finger) }
  expect tab.is_disabled("Undo")
  finger_tap(tab, rack)
  expect racks_left(tab) == 14
}

test "an interrupted touch builds nothing, and the next one works" {
  tab = open_phone()
  trace_loop(tab)
  tab.cancel_touch()
  expect tab.is_disabled("Undo")
  trace_loop(tab)
  tab.finger_up()
  expect not tab.is_disabled("Undo")
}

test "an interrupted touch leaves no chalk behind" {
  set_time_limit(10m)
  tab = open_with_gpu()
  touch(tab, opening_view.on_page(vec2(130.0, 106.0)))
  slide(tab, opening_view.on_page(vec2(130.0, 92.0)))
  redraw(tab)
  expect has_hue(color_in_hall(tab, vec2(131.0, 93.0)), :blue)
  tab.cancel_touch()
  redraw(tab)
  expect is_floor(color_in_hall(tab, vec2(131.0, 93.0)))
}

test "tapping a fork's sign doesn't press the button that appears under the finger" {
  tab = open_phone()
  sign = phone_view.on_page(layouts.starter().belts[5].sign().at)
  finger_tap(tab, sign)
  button = tab.bounding_box("Color")
  under_button = vec2(F32(button.x + button.width / 2.0), F32(button.y + button.height / 2.0))
  tab.tap("Close")
  touch(tab, floor())
  slide(tab, floor() + under_button - sign)
  tab.finger_up()

  finger_tap(tab, under_button)
  wait(500ms)
  expect tab.texts(css(".panel [aria-pressed=true]")) == ["Size", "small"]
    and tab.is_disabled("Undo")
}
