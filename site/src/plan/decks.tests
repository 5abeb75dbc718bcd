import shading { vec2 }
import ./layouts

test "a loop that crosses another goes over it, and both stay on the floor at their junctions" {
  var plan = layouts.bare_ring()
  _ = plan.add_loop([vec2(120.0, 22.0), vec2(120.0, 106.0)])
  expect of(plan).all((_, deck) => deck == 0)

  _ = plan.add_loop([vec2(74.0, 70.0), vec2(166.0, 70.0)])
  decks = of(plan)
  raised = decks.keys().filter(stop => decks[stop] == 1)
  expect raised.all(stop => plan.belts[2].has(stop) and (plan.spot(stop).at.x - 120.0).abs() < 9.0)
  expect raised.size >= 12
}
