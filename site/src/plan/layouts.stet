// The plans that come with the laundry.
import math { tau }
import shading { Vec2, direction, vec2 }
import ../rules/fork { Fork }
import ./hall

import ./plan { Plan }

const ring_center: Vec2 = vec2(120.0, 64.0)
const ring_corner: Vec2 = vec2(24.0, 20.0)
const corner_radius: F32 = 22.0

// The main belt comes up out of the well, and then goes clockwise round a ring for ever.
pub fn bare_ring() -> Plan {
  lip = hall.well - vec2(0.0, hall.spiral_radius)
  entry = ring_center - vec2(ring_corner.x + corner_radius, 12.0)
  var points: List<Vec2> = [lip]
  for k in 0..=16 {
    points.push(vec2(entry.x - 19.5, entry.y) + direction(tau / 4.0 * (1.0 - F32(k) / 16.0)) * 19.5)
  }

  for quarter, side in [vec2(-1.0, -1.0), vec2(1.0, -1.0), vec2(1.0, 1.0), vec2(-1.0, 1.0)] {
    for k in 0..=16 {
      angle = (F32(quarter) + 2.0 + F32(k) / 16.0) * tau / 4.0
      points.push(ring_center + ring_corner.times(side) + direction(angle) * corner_radius)
    }
  }

  Plan.new(points + [entry], hall.basket)
}

// A few loops to begin with, which leave plenty to improve.
pub fn starter() -> Plan {
  var plan = bare_ring()
  loop_through(edit plan, :by_color([:red, :orange]), [
    (74, 42), (56, 40), (42, 30), (46, 12), (66, 6), (84, 10), (98, 22),
  ])
  loop_through(edit plan, :by_color([:blue, :teal, :green]), [
    (112, 22), (112, 38), (98, 48), (92, 64), (100, 80), (120, 86), (140, 82), (152, 72), (166, 68),
  ])
  loop_through(edit plan, :by_color([:blue]), [
    (94, 56), (108, 58), (122, 66), (134, 74), (146, 78),
  ])
  loop_through(edit plan, :by_stripe([:banded, :zigzag, :dotted, :candy]), [
    (134, 22), (132, 40), (140, 54), (154, 54), (166, 52),
  ])
  loop_through(edit plan, :by_size([:small]), [
    (146, 106), (140, 120), (120, 122), (104, 120), (96, 106),
  ])
  for (x, y) in [(44, 20), (104, 82), (120, 64), (136, 49), (156, 26), (120, 122), (120, 106)] {
    _ = plan.add_rack(vec2(F32(x), F32(y))) catch refusal { panic("{refusal.message}") }
  }

  plan
}

fn loop_through(edit plan: Plan, fork: Fork, points: [(Int, Int)]) {
  stroke = points.map(((x, y)) => vec2(F32(x), F32(y)))
  _ = plan.add_loop(stroke, fork: fork) catch refusal { panic("{refusal.message}") }
}
