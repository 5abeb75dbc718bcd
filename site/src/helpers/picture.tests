// Reading the GPU's picture back, by places in the hall.
import shading { Vec2, vec2 }
import test_tabs { BrowserTab, TestColor, css, wait }
import ../rules/sock { Color }
import ../scene/knit
import ../viewpoint { Viewpoint }
import ./tabs { opening_view }

pub fn redraw(tab: BrowserTab) {
  tab.set_gpu_drawing(true)
  wait(34ms)
  tab.set_gpu_drawing(false)
}

pub fn color_in_hall(tab: BrowserTab, point: Vec2, view: Viewpoint = opening_view) -> TestColor {
  on_page = view.on_page(point)
  tab.color_at(css("canvas"), F64(on_page.x), F64(on_page.y))
}

pub fn is_floor(color: TestColor) -> Bool { min(color.r, min(color.g, color.b)) > 170 }

pub fn is_rubber(color: TestColor) -> Bool { color.r < color.b < 100 and color.r > 25 }

pub fn is_brass(color: TestColor) -> Bool { color.r > 200 and color.r > color.g > color.b + 50 }

// Whether it's this color of yarn, in any light and with any stripes blurred into it.
pub fn has_hue(color: TestColor, wanted: Color) -> Bool {
  nearest = Color.all.min_by(other => (hue_of(dye_color(other)) - hue_of(color)).length())
  nearest == wanted and chroma_of(color).length() > 25.0
}

fn dye_color(color: Color) -> TestColor {
  dye = Int(knit.dye(color))
  TestColor { r: dye / 65536, g: dye / 256 % 256, b: dye % 256 }
}

fn chroma_of(color: TestColor) -> Vec2 {
  vec2(F32(2 * color.r - color.g - color.b) / 2.0, F32(color.g - color.b) * 0.866)
}

fn hue_of(color: TestColor) -> Vec2 { chroma_of(color).normalize_or_zero() }
