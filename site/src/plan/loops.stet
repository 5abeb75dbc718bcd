// Fitting loops to the belts, setting their forks and erasing them.
part of plan

// A stroke begins about where its turn should end, so its fork goes a few stops earlier.
const run_up = 3

// The loop that a stroke from one belt to another would make.
pub fn Plan.loop_along(self, stroke: [Vec2], fork: Fork = :coin) -> Belt {
  claim if succeeds {
    result.first == @next_stop and result.spots.size > 0 and @has(result.joins)
  }

  claim if succeeds { result.source is some(source) and @can_fork_at(source.stop) }
  claim if succeeds {
    every rack in @racks { calls_at(@belts + [result], result, rack) }
  }

  start = @fork_site(stroke.first() else fail Refusal.off_belt)
  end = @stop_near(stroke[stroke.size - 1]) else fail Refusal.ends_off_belt
  if path.length_of(stroke) < F32(shortest_loop) { fail Refusal.too_short }
  goals = @stops_from(end, 12)
  (goal, points) = path.finish(path.follow(@spot(start), stroke), goals.map(stop => @spot(stop)))
  line = path.smooth(points)
  if line.size < shortest_loop { fail Refusal.too_short }

  // The line's two ends are stops of the older belts.
  if not [line[0], line[line.size - 1]].all(spot => hall.is_clear(spot.at)) { fail Refusal.blocked }
  source = Source { stop: start, fork }
  belt = Belt { first: @next_stop, spots: line[1..line.size - 1], joins: goals[goal], source }
  @check_loop(belt)
  belt
}

// The stop at which a loop would leave, for a stroke that begins at this point.
pub fn Plan.fork_site(self, point: Vec2) -> StopId {
  claim if succeeds { @can_fork_at(result) }

  touched = @stop_near(point) else fail Refusal.off_belt
  earliest = max(touched - run_up, @belt_of(touched).first)
  @stops_from(earliest, 8).first_where(stop => @has_room(fork_room, stop)) else fail Refusal.crowded
}

// Refuses a loop that doesn't fit among the belts, signs and racks that are here.
fn Plan.check_loop(self, belt: Belt) {
  require belt.spots.size > 0

  claim if succeeds {
    every rack in @racks { calls_at(@belts + [belt], belt, rack) }
  }

  if not belt.spots.all(spot => hall.is_clear(spot.at)) { fail Refusal.blocked }
  if @belts.sum(it => it.spots.size) + belt.course().size > most_stops { fail Refusal.too_long }
  if not @is_clear_of_racks_and_signs(fork_room, belt.sign().at) { fail Refusal.crowded }
  belts = @belts + [belt]
  if @racks.any(rack => not bypasses(belts, belt, rack).is_empty()) { fail Refusal.under_rack }
}

// Returns the stop of the new loop's fork.
pub fn Plan.add_loop(edit self, stroke: [Vec2], fork: Fork = :coin) -> StopId {
  claim if fails { identical(self, old self) } else { @fork_at(result) == fork }
  claim @racks == old @racks

  belt = @loop_along(stroke, fork: fork)
  stop = belt.source?.stop else panic("a loop has a source")
  @append_loop(belt)
  stop
}

// Builds a loop again, spot for spot. It's refused unless it keeps the rules of one that's drawn.
pub fn Plan.restore_loop(edit self, source: Source, take spots: List<Spot>, joins: StopId) {
  spec restored = Belt { first: old @next_stop, spots: old spots, joins, source }
  claim if succeeds {
    identical(@belts, old @belts + [restored]) and @racks == old @racks
  }

  if not @has_stop(source.stop) { fail Refusal.off_belt }
  if not @has_stop(joins) { fail Refusal.ends_off_belt }
  line = [@spot(source.stop)] + spots + [@spot(joins)]
  if line.size < shortest_loop { fail Refusal.too_short }
  if not path.is_smooth(line) { fail Refusal.broken }
  if not @has_room(fork_room, source.stop) { fail Refusal.crowded }
  belt = Belt { first: @next_stop, spots, joins, source }
  @check_loop(belt)
  @append_loop(belt)
}

// Every loop goes in by here, whether it's drawn or restored.
fn Plan.append_loop(edit self, take belt: Belt) {
  proved require belt.first == @next_stop and belt.spots.size > 0 and @has(belt.joins)
  proved require belt.source is some(source) and @can_fork_at(source.stop)
  proved require every rack in @racks { calls_at(@belts + [belt], belt, rack) }

  claim identical(@belts, old @belts + [old belt]) and @racks == old @racks

  @next_stop += belt.spots.size
  @belts.push(belt)
  prove every stop: StopId {
    if (old self).has(stop) { identical(spot_on(@belts, stop), spot_on(old @belts, stop)) }
  }
}

pub fn Plan.set_fork(edit self, stop: StopId, fork: Fork) {
  claim if (old self).fork_at(stop) is not none { @fork_at(stop) == fork }

  // No other fork changes, and nothing else does either.
  claim every other: StopId {
    other == stop or @fork_at(other) == (old self).fork_at(other)
  }

  claim @belts.size == old @belts.size and @racks == old @racks
  claim every index, was in old @belts {
    identical(@belts[index], Belt { ..was, source: @belts[index].source })
      and @belts[index].source?.stop == was.source?.stop
  }

  for edit belt in @belts {
    if edit belt.source is some(source) and source.stop == stop { source.fork = fork }
  }

  prove every at: StopId { identical(spot_on(@belts, at), spot_on(old @belts, at)) }
}

// The loop that has this stop, and every loop that would be left hanging without it. The ring
// can't be erased, so for one of its stops there are none.
pub fn Plan.resting_on(self, stop: StopId) -> List<Belt> {
  claim every gone in result {
    any belt in @belts { identical(belt, gone) }
  }

  claim every belt in @belts {
    result.any(gone => gone.first == belt.first) == belt.falls_with(stop, result)
  }

  var doomed = List<Belt>()
  for belt in @belts {
    source = belt.source else continue
    if belt.has(stop) or doomed.any(older => older.has(source.stop) or older.has(belt.joins)) {
      doomed.push(belt)
    }
  }

  doomed
}

pub fn Plan.erase_loop(edit self, stop: StopId) {
  // A loop goes if it has this stop, or would be left hanging. The other belts stay as they were.
  claim identical(@belts, (old @belts).filter(belt => @has(belt.first)))
  claim every belt in old @belts {
    @has(belt.first) == match belt.source {
      some(source) => not belt.has(stop) and @has(source.stop) and @has(belt.joins)
      none => true
    }
  }

  claim @racks == (old @racks).filter(rack => @has(rack))

  doomed = @resting_on(stop)
  @belts.retain(belt => not doomed.any(gone => gone.first == belt.first))
  @racks.retain(rack => not doomed.any(gone => gone.has(rack)))
  @closed.retain(rack => not doomed.any(gone => gone.has(rack)))
  prove every at: StopId {
    if @belts.any(belt => belt.has(at)) { identical(spot_on(@belts, at), spot_on(old @belts, at)) }
  }

  prove every belt in old @belts {
    every at: StopId {
      if belt.has(at) { @has(at) == not doomed.any(gone => gone.first == belt.first) }
    }
  }

  prove every at: StopId {
    @has(at) == ((old self).has(at) and not doomed.any(gone => gone.has(at)))
  }

  proof filter_same(
    old @belts,
    belt => not doomed.any(gone => gone.first == belt.first),
    belt => @has(belt.first),
  )
}
