// What forks and racks need around them: room, and no belt that runs under a rack without calling.
part of plan

// How far something has to stand from the middle of each rack, and from each fork and its sign.
// They're kept apart so that each can be seen and tapped.
data Room { from_racks: F32, from_forks: F32 }

// Two racks' discs would just touch at 2.0 radii. They may overlap by a tenth of one, which is half
// a stop, so that racks ten stops apart also fit where the belt bends a little.
const radii_between_racks: F32 = 1.9

// A fork and its sign each need this room. Neither may be under a rack's disc.
const fork_room = Room { from_racks: hall.rack_radius, from_forks: 5.0 }

const rack_room = Room {
  from_racks: hall.rack_radius * radii_between_racks,
  from_forks: hall.rack_radius,
}

fn Plan.has_room(self, room: Room, stop: StopId) -> Bool {
  at = @spot(stop).at
  @is_clear_of_racks_and_signs(room, at)
    and @forks()
      .all(source => source.stop != stop and @distance(source.stop, at) >= room.from_forks)
}

fn Plan.is_clear_of_racks_and_signs(self, room: Room, point: Vec2) -> Bool {
  @racks.all(rack => @distance(rack, point) >= room.from_racks)
    and @belts.all(
      belt => belt.source is none or (belt.sign().at - point).length() >= room.from_forks
    )
}

// The stops to which this belt would carry socks under a rack at that stop, without their calling.
fn bypasses(belts: [Belt], belt: Belt, rack: StopId) -> List<StopId> {
  claim if result.is_empty() and belt.spots.size > 0 { calls_at(belts, belt, rack) }

  (stops, center) = (belt.course(), spot_among(belts, rack))
  spots = stops.map(stop => spot_among(belts, stop))
  var found = List<StopId>()
  for k in 1..stops.size {
    invariant if found.is_empty() {
      every j in 1..k {
        stops[j] == rack
          or not goes_under(
            spot_on(belts, stops[j - 1]),
            spot_on(belts, stops[j]),
            spot_on(belts, rack),
          )
      }
    }

    (from, to) = (spots[k - 1], spots[k])
    if stops[k] != rack and from.passes(to, center.at, hall.rack_radius) { found.push(stops[k]) }
  }

  found
}

fn Plan.all_bypasses(self, rack: StopId) -> List<StopId> {
  claim if result.is_empty() {
    every belt in @belts { calls_at(@belts, belt, rack) }
  }

  @belts.flat_map(belt => bypasses(@belts, belt, rack))
}
