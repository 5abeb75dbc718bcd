// Working the hall by mouse, finger and keys. A point `on_page` is in pixels, and any other is in
// the hall's units, as the opening view shows them.
import shading { Vec2 }
import test_tabs { BrowserTab, css }
import ./plans { stroke }
import ./tabs { opening_view }

// ## The mouse

pub fn point_on_page(tab: BrowserTab, on_page: Vec2) {
  tab.point_at(css("canvas"), F64(on_page.x), F64(on_page.y))
}

pub fn click_on_page(tab: BrowserTab, on_page: Vec2) {
  point_on_page(tab, on_page)
  tab.pointer_down()
  tab.pointer_up()
}

pub fn point_in_hall(tab: BrowserTab, point: Vec2) {
  point_on_page(tab, opening_view.on_page(point))
}

pub fn tap_in_hall(tab: BrowserTab, point: Vec2) { click_on_page(tab, opening_view.on_page(point)) }

// Presses at the first point and moves through the rest, without letting go.
pub fn drag_through(tab: BrowserTab, points: [(Int, Int)]) {
  for k, point in stroke(points) {
    point_in_hall(tab, point)
    if k == 0 { tab.pointer_down() }
  }
}

// ## Fingers

pub fn touch(tab: BrowserTab, on_page: Vec2, finger: Int = 1) {
  tab.finger_down(css("canvas"), F64(on_page.x), F64(on_page.y), finger: finger)
}

pub fn slide(tab: BrowserTab, on_page: Vec2, finger: Int = 1) {
  tab.finger_move(css("canvas"), F64(on_page.x), F64(on_page.y), finger: finger)
}

pub fn finger_tap(tab: BrowserTab, on_page: Vec2) {
  touch(tab, on_page)
  tab.finger_up()
}

// ## The keys

// Moves the crosshair by this many presses of the arrows, to the right and down.
pub fn steer_by(tab: BrowserTab, across: Int, down: Int) {
  for _ in 0..across.abs() {
    tab.press(if across > 0 { "right" } else { "left" })
  }

  for _ in 0..down.abs() {
    tab.press(if down > 0 { "down" } else { "up" })
  }
}
