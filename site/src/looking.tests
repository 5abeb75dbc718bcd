// Helpers for the page tests, which look at the picture by places in the hall.
import shading { Vec2, vec2 }
import test_tabs { BrowserTab, TestColor, becomes_true, css, open_blank_tab, wait }
import ./helpers/plans { stroke }
import ./rules/sock { Color }
import ./scene/knit
import ./viewpoint { Viewpoint }

pub const opening_view = Viewpoint { window: vec2(1440.0, 810.0) }

// The GPU is drawn in software, so it only draws when a test asks, by `redraw`. With reduced motion
// the page opens paused, and so shows exactly `World.opening()`.
pub fn open_laundry() -> BrowserTab {
  tab = open_blank_tab()
  tab.add_gpu()
  tab.resize(1440, 810)
  tab.set_reduced_motion(true)
  tab.set_gpu_drawing(false)
  tab.visit("/")
  wait(100ms)
  tab
}

// The laundry runs without a GPU too, which is much quicker for a test that needs no picture.
pub fn open_paused(has_touch: Bool = false) -> BrowserTab {
  tab = open_blank_tab()
  if has_touch { tab.add_touch_screen() }
  tab.resize(1440, 810)
  tab.set_reduced_motion(true)
  tab.set_frame_rate(10)
  tab.visit("/")
  wait(300ms)
  tab
}

pub fn reload(tab: BrowserTab) {
  tab.reload()
  wait(300ms)
}

pub fn redraw(tab: BrowserTab) {
  tab.set_gpu_drawing(true)
  wait(34ms)
  tab.set_gpu_drawing(false)
}

pub fn color_in_hall(tab: BrowserTab, point: Vec2, view: Viewpoint = opening_view) -> TestColor {
  on_page = view.on_page(point)
  tab.color_at(css("canvas"), F64(on_page.x), F64(on_page.y))
}

pub fn is_floor(color: TestColor) -> Bool { min(color.r, min(color.g, color.b)) > 170 }

pub fn is_rubber(color: TestColor) -> Bool { color.r < color.b < 100 and color.r > 25 }

pub fn is_brass(color: TestColor) -> Bool { color.r > 200 and color.r > color.g > color.b + 50 }

// Whether it's this color of yarn, in any light and with any stripes blurred into it.
pub fn has_hue(color: TestColor, wanted: Color) -> Bool {
  nearest = Color.all.min_by(other => (hue_of(dye_color(other)) - hue_of(color)).length())
  nearest == wanted and chroma_of(color).length() > 25.0
}

fn dye_color(color: Color) -> TestColor {
  dye = Int(knit.dye(color))
  TestColor { r: dye / 65536, g: dye / 256 % 256, b: dye % 256 }
}

fn chroma_of(color: TestColor) -> Vec2 {
  vec2(F32(2 * color.r - color.g - color.b) / 2.0, F32(color.g - color.b) * 0.866)
}

fn hue_of(color: TestColor) -> Vec2 { chroma_of(color).normalize_or_zero() }

pub fn point_in_hall(tab: BrowserTab, point: Vec2) {
  on_page = opening_view.on_page(point)
  tab.point_at(css("canvas"), F64(on_page.x), F64(on_page.y))
}

// Presses at the first point and moves through the rest, without letting go.
pub fn drag_through(tab: BrowserTab, points: [(Int, Int)]) {
  for k, point in stroke(points) {
    point_in_hall(tab, point)
    if k == 0 { tab.pointer_down() }
  }
}

pub fn tap_in_hall(tab: BrowserTab, point: Vec2) {
  point_in_hall(tab, point)
  tab.pointer_down()
  tab.pointer_up()
}

pub fn choose_layout(tab: BrowserTab, label: Str) {
  tab.click("Start over")
  tab.click("Belts: {label}")
}

// Waits for the trial that's running, and returns its score.
pub fn await_score(tab: BrowserTab) -> Text {
  expect becomes_true(10s, () => tab.count(css(".score")) == 1)
  wait(100ms)
  tab.texts(css(".score strong"))[0]
}

pub fn run_trial(tab: BrowserTab) -> Text {
  tab.press("t")
  await_score(tab)
}

// All that the page says about the hall.
pub fn hall_figures(tab: BrowserTab) -> List<Text> {
  tab.texts(css(".equation, .pace, .label:not(.takings), footer small, footer :disabled"))
}
