// Helpers for the page tests, which look at the picture by places in the hall.
import shading { Vec2, vec2 }
import test_tabs { BrowserTab, TestColor, css, open_blank_tab, wait }
import ./rules/sock { Color }
import ./scene/knit
import ./viewpoint { Viewpoint }

pub const opening_view = Viewpoint { window: vec2(960.0, 600.0) }

// The GPU is drawn in software, so it only draws when a test asks, by `redraw`.
pub fn open_laundry() -> BrowserTab {
  tab = open_blank_tab()
  tab.add_gpu()
  tab.resize(960, 600)
  tab.set_gpu_drawing(false)
  tab.visit("/")
  wait(100ms)
  tab
}

pub fn redraw(tab: BrowserTab) {
  tab.set_gpu_drawing(true)
  wait(34ms)
  tab.set_gpu_drawing(false)
}

pub fn color_in_hall(tab: BrowserTab, point: Vec2, view: Viewpoint = opening_view) -> TestColor {
  on_page = view.on_page(point)
  tab.color_at(css("canvas"), F64(on_page.x), F64(on_page.y))
}

pub fn is_floor(color: TestColor) -> Bool { min(color.r, min(color.g, color.b)) > 170 }

pub fn is_rubber(color: TestColor) -> Bool { color.r < color.b < 100 and color.r > 25 }

pub fn is_warm(color: TestColor) -> Bool { color.r > color.b + 60 and color.r > color.g + 30 }

pub fn is_cool(color: TestColor) -> Bool { max(color.g, color.b) > color.r + 60 }

pub fn is_brass(color: TestColor) -> Bool { color.r > 200 and color.r > color.g > color.b + 50 }

pub fn is_dye(color: TestColor, wanted: Color) -> Bool {
  dye = Int(knit.dye(wanted))
  (color.r - dye / 65536).abs() + (color.g - dye / 256 % 256).abs() + (color.b - dye % 256).abs()
    < 30
}
