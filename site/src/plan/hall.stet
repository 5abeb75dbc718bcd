// Where things stand in the laundry's hall. A sock is between two and three of these units long.
import shading { Vec2, vec2 }

pub const size: Vec2 = vec2(244.0, 128.0)
pub const belt_radius: F32 = 2.3
pub const rack_radius: F32 = 5.0
pub const sign_radius: F32 = 2.9

// The unpoured socks ride up a spiral belt in a deep well.
pub const well: Vec2 = vec2(30.0, 96.0)
pub const well_radius: F32 = 29.5
pub const spiral_radius: F32 = 24.5
pub const intake: Vec2 = well - vec2(0.0, spiral_radius)

pub const quilt: Vec2 = vec2(211.0, 36.0)
pub const quilt_radius: F32 = 32.0
pub const cloth_radius: F32 = 30.2

pub const basket: Vec2 = vec2(211.0, 98.0)
pub const basket_radius: F32 = 20.0

// Whether a belt may run through this point. The floor goes on some way beyond the first view.
pub fn is_clear(point: Vec2) -> Bool {
  (point - well).length() > well_radius + belt_radius
    and (point - basket).length() > basket_radius + belt_radius
    and (point - quilt).max_abs_component() > quilt_radius + belt_radius
    and (point - size / 2.0).over(size).max_abs_component() < 1.0
}
