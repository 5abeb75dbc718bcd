// Wherever the middle of a belt runs under a rack's disc, its socks call at that rack on that pass.
import shading { Vec2, vec2 }
import ../world { World }
import ./hall
import ./layouts
import ./plan { Plan }

fn stroke(points: [(Int, Int)]) -> List<Vec2> { points.map(((x, y)) => vec2(F32(x), F32(y))) }

test "a rack where the new socks join the ring is called at from the well and from the ring" {
  var plan = layouts.starter()
  rack = plan.add_rack(vec2(74.0, 55.0))
  var world = World.new(1, plan), comes_from = Set<Int>()
  for _ in 0..600 {
    world.run(0.1)
    for rider in world.laundry.riders {
      if rider.at == rack { comes_from.add(rider.from) }
    }
  }

  // The ring's last stop is the main belt's last.
  expect comes_from == Set.of([rack - 1, plan.belts[0].spots.size - 1])
  expect (plan.spot(rack).at - vec2(74.0, 55.0)).length() < hall.rack_radius
}
