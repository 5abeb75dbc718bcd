import ./belts { fine_lens, is_solid }

// Paints one point with the shaders, as `Signs.draw` does, and returns the loop of the last sign to
// cover it.
pub fn painted_sign(plan: Plan, signs: Signs, point: Vec2) -> Belt? {
  var last: Vec2? = none
  for plate in signs.plates {
    if is_solid(plate.color_at(point - plate.at, fine_lens)) { last = plate.at }
  }

  for wedge in signs.wedges {
    if is_solid(wedge.color_at(point - wedge.at, fine_lens)) { last = wedge.at }
  }

  for sock in signs.socks {
    if sock.covers(point) { last = sock.at }
  }

  middle = try last
  plan.belts[1..].min_by(belt => (belt.sign().at - middle).length())
}
