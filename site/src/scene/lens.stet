// What every shader needs to know about the frame, and the shapes and shadows that they share.
import graphics { Fragment }
import shading { Rgb, Rgba, Vec2, black, saturate, vec2 }
import ../world { World }

// `pixel` is the width of one in the hall's units. `beats` is the laundry's clock, with the
// `fraction` of a beat that has passed, and `seconds` goes on while the laundry is paused.
pub data Lens { top_left: Vec2, pixel: F32, beats: F32, fraction: F32, seconds: F32 }

pub fn Lens.on(world: World, top_left: Vec2, pixel: F32, seconds: F32) -> Lens {
  beats = F32(F64(world.laundry.beat) + world.fraction)
  Lens { top_left, pixel, beats, fraction: F32(world.fraction), seconds }
}

// A pixel's place in the hall. Unlike `position_2d`, it's exactly the same in every quad, so shapes
// that meet have no pinholes between them.
pub fn Lens.point_at(self, fragment: Fragment) -> Vec2 {
  @top_left + vec2(fragment.x, fragment.y) * @pixel
}

// Which way shadows fall, for something that's 1.0 above the floor.
pub const shadow_fall: Vec2 = vec2(0.45, 0.7)

// How much of a pixel a shape covers, from the distance to its edge, which is negative inside.
pub fn coverage(distance: F32, pixel: F32) -> F32 { saturate(0.5 - distance / pixel) }

// A color that covers this much of a pixel, over a shadow of this darkness.
pub fn with_shadow(color: Rgb, covered: F32, shadow: F32) -> Rgba {
  alpha = covered + shadow * (1.0 - covered)
  (color * (covered / max(alpha, 0.001))).with_alpha(alpha)
}

pub fn distance_to_line(point: Vec2, from: Vec2, to: Vec2) -> F32 {
  along = saturate((point - from).dot(to - from) / (to - from).length_squared())
  (point - from.mix(to, along)).length()
}

pub fn distance_to_box(point: Vec2, half_size: Vec2, rounding: F32) -> F32 {
  outside = point.abs() - half_size + vec2(rounding, rounding)
  outside.max(Vec2.zero()).length() + min(max(outside.x, outside.y), 0.0) - rounding
}

// The distance to the nearest whole number, from 0.0 to 0.5.
pub fn zigzag(x: F32) -> F32 { (x - x.round()).abs() }
