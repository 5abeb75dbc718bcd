// Siting racks on the belts, closing them and taking them down.
part of plan

// One rack would cover two belts this close, give or take a stop.
const side_by_side: F32 = hall.rack_radius + 1.0

// The stop at which a rack would stand, for a touch at this point.
pub fn Plan.rack_site(self, point: Vec2) -> StopId {
  claim if succeeds {
    @has(result) and result != routes.intake and @racks.size < most_racks
  }

  claim if succeeds {
    every belt in @belts { calls_at(@belts, belt, result) }
  }

  touched = @stop_near(point) else fail Refusal.off_belt
  refusal = @refusal_of_rack(touched) else return touched
  if refusal == :no_racks_left { fail refusal }

  // On a merge, the rack moves on to where the belts have joined, and so serves both.
  merges = @all_bypasses(touched).filter_map(other => @merge_of(touched, other))
  if merges.is_empty() { fail refusal }
  merges.first_where(merge => @refusal_of_rack(merge) is none) else fail Refusal.crowded_merge
}

// All that a rack needs, whether it's new or restored. It's none if one may stand at this stop.
fn Plan.refusal_of_rack(self, stop: StopId) -> Refusal? {
  if @racks.size >= most_racks { return :no_racks_left }

  // Socks land on the intake without passing it, so a rack there would miss them.
  if stop == routes.intake or not @has_room(rack_room, stop) { return :crowded }
  if not @all_bypasses(stop).is_empty() { return :under_rack }
  none
}

// Where the belts through these stops join, if they run side by side until then.
fn Plan.merge_of(self, stop: StopId, other: StopId) -> StopId? {
  claim if result is some(merge) and @has(stop) { @has(merge) }

  var left = stop, right = other
  while left != right {
    (next_left, next_right) = (@after(left), @after(right))
    if @gap(next_left, right) < @gap(left, next_right) {
      left = next_left
    } else {
      right = next_right
    }

    if @gap(left, right) > side_by_side { return none }
  }

  left
}

pub fn Plan.add_rack(edit self, point: Vec2) -> StopId {
  claim if fails { identical(self, old self) } else { @racks == old @racks + [result] }

  stop = @rack_site(point)
  @racks.push(stop)
  stop
}

// Puts a rack back at just this stop. It's refused unless a tap could have put it there.
pub fn Plan.restore_rack(edit self, stop: StopId) {
  claim if succeeds {
    @racks == old @racks + [stop] and identical(@belts, old @belts)
  }

  if not @has_stop(stop) { fail Refusal.off_belt }
  if @refusal_of_rack(stop) is some(refusal) { fail refusal }
  @racks.push(stop)
}

pub fn Plan.erase_rack(edit self, stop: StopId) {
  claim every rack: StopId {
    @racks.has(rack) == (rack != stop and (old @racks).has(rack))
  }

  @racks.retain(rack => rack != stop)
  @closed.retain(rack => rack != stop)
}

pub fn Plan.set_closed(edit self, rack: StopId, is_closed: Bool) {
  claim if @racks.has(rack) { @closed.has(rack) == is_closed }

  // No other rack changes, and no fork or belt does.
  claim every other: StopId {
    other == rack or @closed.has(other) == (old @closed).has(other)
  }

  claim identical(self, Plan { ..old self, closed: @closed })

  if not is_closed {
    @closed.retain(other => other != rack)
  } else if @racks.has(rack) and not @closed.has(rack) {
    @closed.push(rack)
  }
}
