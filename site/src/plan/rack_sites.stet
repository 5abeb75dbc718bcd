// Siting racks on the belts, closing them and taking them down.
part of plan

// One rack would cover two belts this close, give or take a stop.
const side_by_side: F32 = hall.rack_radius + 1.0

// The stop at which a rack would stand, for a touch at this point.
pub fn Plan.rack_site(self, point: Vec2) -> StopId {
  claim if succeeds {
    @has(result) and result != routes.intake and @racks.size < most_racks
  }

  claim if succeeds {
    every belt in @belts { calls_at(@belts, belt, result) }
  }

  stop = @stop_near(point) else fail Refusal.starts_off_belt
  if @racks.size >= most_racks { fail Refusal.no_racks_left }

  // On a merge, the rack moves on to where the belts have joined, and so serves both.
  passing = @all_bypasses(stop)
  merges = passing.filter_map(other => @merge_of(stop, other))
  if not merges.is_empty() {
    return merges.first_where(
      merge => @has_room_for_rack(merge) and @all_bypasses(merge).is_empty()
    ) else fail Refusal.crowded_merge
  }

  if not @has_room_for_rack(stop) { fail Refusal.crowded }
  if not passing.is_empty() { fail Refusal.under_rack }
  stop
}

// Where the belts through these stops join, if they run side by side until then.
fn Plan.merge_of(self, stop: StopId, other: StopId) -> StopId? {
  claim if result is some(merge) and @has(stop) { @has(merge) }

  var left = stop, right = other
  while left != right {
    (next_left, next_right) = (@after(left), @after(right))
    if @gap(next_left, right) < @gap(left, next_right) {
      left = next_left
    } else {
      right = next_right
    }

    if @gap(left, right) > side_by_side { return none }
  }

  left
}

pub fn Plan.add_rack(edit self, point: Vec2) -> StopId {
  claim if fails { identical(self, old self) } else { @racks == old @racks + [result] }

  stop = @rack_site(point)
  @racks.push(stop)
  stop
}

// Puts a rack back at just this stop. It's refused unless a tap could have put it there.
pub fn Plan.restore_rack(edit self, stop: StopId) {
  claim if succeeds {
    @racks == old @racks + [stop] and identical(@belts, old @belts)
  }

  if not @has_stop(stop) { fail Refusal.starts_off_belt }
  if @racks.size >= most_racks { fail Refusal.no_racks_left }
  if not @has_room_for_rack(stop) { fail Refusal.crowded }
  if not @all_bypasses(stop).is_empty() { fail Refusal.under_rack }
  @racks.push(stop)
}

pub fn Plan.erase_rack(edit self, stop: StopId) {
  claim every rack: StopId {
    @racks.has(rack) == (rack != stop and (old @racks).has(rack))
  }

  @racks.retain(rack => rack != stop)
  @closed.retain(rack => rack != stop)
}

pub fn Plan.set_closed(edit self, rack: StopId, is_closed: Bool) {
  claim if @racks.has(rack) { @closed.has(rack) == is_closed }

  // No other rack changes, and no fork or belt does.
  claim every other: StopId {
    other == rack or @closed.has(other) == (old @closed).has(other)
  }

  claim identical(self, Plan { ..old self, closed: @closed })

  if not is_closed {
    @closed.retain(other => other != rack)
  } else if @racks.has(rack) and not @closed.has(rack) {
    @closed.push(rack)
  }
}
