// What forks and racks need around them: room, and no belt that runs under a rack without calling.
part of plan

fn Plan.has_room(self, stop: StopId, from_racks: F32, from_forks: F32) -> Bool {
  at = @spot(stop).at
  @has_room_at(at, from_racks, from_forks)
    and @forks().all(source => source.stop != stop and @distance(source.stop, at) >= from_forks)
}

// Racks and signs are kept apart, so that each can be seen and tapped.
fn Plan.has_room_at(self, point: Vec2, from_racks: F32, from_signs: F32) -> Bool {
  @racks.all(rack => @distance(rack, point) >= from_racks)
    and @belts.all(belt => belt.source is none or (belt.sign().at - point).length() >= from_signs)
}

// Socks land on the intake without passing it, so a rack there would miss them.
fn Plan.has_room_for_rack(self, stop: StopId) -> Bool {
  stop != routes.intake and @has_room(stop, hall.rack_radius * 1.9, hall.rack_radius)
}

// The stops to which this belt would carry socks under a rack at that stop, without their calling.
fn bypasses(belts: [Belt], belt: Belt, rack: StopId) -> List<StopId> {
  claim if result.is_empty() and belt.spots.size > 0 { calls_at(belts, belt, rack) }

  (stops, center) = (belt.course(), spot_among(belts, rack))
  var found = List<StopId>()
  for k in 1..stops.size {
    invariant if found.is_empty() {
      every j in 1..k {
        stops[j] == rack
          or not goes_under(
            spot_on(belts, stops[j - 1]),
            spot_on(belts, stops[j]),
            spot_on(belts, rack),
          )
      }
    }

    (from, to) = (spot_among(belts, stops[k - 1]), spot_among(belts, stops[k]))
    if stops[k] != rack and from.passes(to, center.at, hall.rack_radius) { found.push(stops[k]) }
  }

  found
}

fn Plan.all_bypasses(self, rack: StopId) -> List<StopId> {
  claim if result.is_empty() {
    every belt in @belts { calls_at(@belts, belt, rack) }
  }

  @belts.flat_map(belt => bypasses(@belts, belt, rack))
}
