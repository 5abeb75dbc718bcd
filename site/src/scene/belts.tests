import shading { Quad }

// Its pixels are so small that every edge is sharp.
pub const fine_lens = Lens {
  top_left: Vec2.zero(),
  pixel: 1e-12,
  beats: 0.0,
  fraction: 0.0,
  seconds: 0.0,
}

// A shadow is never this dark, so whatever is has hidden what's under it.
pub fn is_solid(color: Rgba) -> Bool { color.a > 0.9 }

fn is_in(quad: Quad, point: Vec2) -> Bool {
  [quad.across, quad.down].all(half => (point - quad.center).dot(half).abs() <= half.dot(half))
}

// Paints one point with the shaders, as `Belts.draw` does, and returns the last belt to cover it.
pub fn painted_belt(plan: Plan, belts: Belts, point: Vec2) -> Belt? {
  var last: Strip? = none
  for strips in belts.strips {
    near = strips.filter(strip => is_in(strip.quad(belt_radius + rail_width + 0.1), point))
    for is_rubber in [false, true] {
      for strip in near {
        place = strip.place_of(point) else continue
        color = if is_rubber { rubber_at(place, fine_lens) } else { rail_at(place, fine_lens) }
        if is_solid(color) { last = strip }
      }
    }
  }

  // A loop's first and last strips have one end on an older belt.
  top = try last
  plan.belts.last_where(belt => belt.spots.has(top.from) or belt.spots.has(top.to))
}
