// Which part of the hall the window shows.
import shading { Camera2d, Vec2, vec2 }
import ./plan/hall

// The bars along the top and the bottom of the page cover this many pixels between them.
const bars: F32 = 130.0

// A tall window has room only for the ring, and the rest is a drag away.
const ring_width: F32 = 112.0

pub const least_zoom: F32 = 0.42
pub const most_zoom: F32 = 32.0

// `window` is in the page's pixels. At a `zoom` of 1.0, the hall just fits.
pub data Viewpoint {
  window: Vec2 = vec2(1280.0, 720.0),
  center: Vec2 = hall.size / 2.0,
  zoom: F32 = 1.0,
}

// The page's pixels to each of the hall's units.
pub fn Viewpoint.scale(self) -> F32 {
  width = if @is_tall() { ring_width } else { hall.size.x + 6.0 }
  fit = min(@window.x / width, (@window.y - bars) / hall.size.y)
  max(fit, 1.0) * @zoom
}

fn Viewpoint.is_tall(self) -> Bool { @window.x < @window.y }

// Where the center is on the page. In a tall window it's higher, to clear the card at the bottom.
fn Viewpoint.middle(self) -> Vec2 {
  @window.times(vec2(0.5, if @is_tall() { 0.35 } else { 0.5 }))
}

pub fn Viewpoint.camera(self) -> Camera2d {
  Camera2d { top_left: @in_hall(Vec2.zero()), size: @window / @scale() }
}

pub fn Viewpoint.in_hall(self, on_page: Vec2) -> Vec2 { @center + (on_page - @middle()) / @scale() }

pub fn Viewpoint.on_page(self, in_hall: Vec2) -> Vec2 { (in_hall - @center) * @scale() + @middle() }

// What was under `from` on the page ends up under `to`, and grows by this factor, as far as the
// limits allow.
pub fn Viewpoint.drag(edit self, from: Vec2, to: Vec2, factor: F32) {
  held = @in_hall(from)
  @zoom = (@zoom * factor).clamp(least_zoom, most_zoom)
  @center = (@center + held - @in_hall(to)).max(hall.size * -0.3).min(hall.size * 1.3)
}
