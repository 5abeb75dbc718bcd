import ./belts { fine_lens, is_solid }

// Paints one point with the shaders, as `draw` does, and returns the last rack to cover it.
pub fn painted_rack(plan: Plan, point: Vec2) -> StopId? {
  var last: StopId? = none
  for rack in plan.racks {
    wheel = Wheel { at: plan.spot(rack).at, angle: 0.0, glow: 0.0, is_closed: false }
    if is_solid(wheel.tray_at(point - wheel.at, fine_lens)) { last = rack }
  }

  for rack in plan.racks.filter(it => plan.closed.has(it)) {
    if is_solid(barrier_at(point - plan.spot(rack).at, fine_lens)) { last = rack }
  }

  last
}
