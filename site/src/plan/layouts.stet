// The plans that come with the laundry.
import math { tau }
import shading { Vec2, direction, vec2 }
import ./hall

import ./plan { Plan }

const ring_center: Vec2 = vec2(120.0, 64.0)
const ring_corner: Vec2 = vec2(24.0, 20.0)
const corner_radius: F32 = 22.0

// The main belt comes up out of the well, and then goes clockwise round a ring for ever.
pub fn bare_ring() -> Plan {
  lip = hall.well - vec2(0.0, hall.spiral_radius)
  entry = ring_center - vec2(ring_corner.x + corner_radius, 12.0)
  var points: List<Vec2> = [lip]
  for k in 0..=16 {
    points.push(vec2(entry.x - 19.5, entry.y) + direction(tau / 4.0 * (1.0 - F32(k) / 16.0)) * 19.5)
  }

  for quarter, side in [vec2(-1.0, -1.0), vec2(1.0, -1.0), vec2(1.0, 1.0), vec2(-1.0, 1.0)] {
    for k in 0..=16 {
      angle = (F32(quarter) + 2.0 + F32(k) / 16.0) * tau / 4.0
      points.push(ring_center + ring_corner.times(side) + direction(angle) * corner_radius)
    }
  }

  Plan.new(points + [entry], hall.basket)
}
