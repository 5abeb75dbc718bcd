// What has to happen to a sock on its turn in a beat. Nothing here is ever run: these are the rules
// that laundry.stet is proved to follow, so they mustn't call the code that moves socks.
import ./laundry { Laundry, Release, Rider, Stray, patience }
import ./rack { Rack, Single, Waiter, peg_count }
import ./routes { StopId }

// The stop that the belts take this sock to. It's none if the sock gives up, or its belt has gone.
pub spec fn destination(laundry: Laundry, rider: Rider) -> StopId? {
  stop = try laundry.routes.stops.get(rider.at)
  is_tired = laundry.beat - rider.single.poured_at >= patience
  if is_tired and rider.at == laundry.routes.chute { return none }
  stop.next_for(rider.single.sock, laundry.beat)
}

// Whether `after` is `before` once the rider at `index` has had its turn.
pub spec fn is_taken(before: Laundry, index: Int, after: Laundry) -> Bool {
  require 0 <= index < before.riders.size

  rider = before.riders[index]
  stop = destination(before, rider) else return gives_up(before, index, after)
  moved = Rider { ..rider, from: rider.at, at: stop }
  if before.racks.has(stop) { return meets_rack(before, index, moved, after) }
  replaces(before, index, moved, after)
    and after.strays == before.strays
    and after.pairs == before.pairs
    and identical(after.racks, before.racks)
}

spec fn gives_up(before: Laundry, index: Int, after: Laundry) -> Bool {
  require 0 <= index < before.riders.size

  rider = before.riders[index]
  stray = Stray { sock: rider.single.sock, from: rider.at, beat: before.beat }
  replaces(before, index, none, after)
    and after.strays == before.strays + [stray]
    and after.pairs == before.pairs
    and identical(after.racks, before.racks)
}

// `rider` has just been brought to a rack.
pub spec fn meets_rack(before: Laundry, index: Int, rider: Rider, after: Laundry) -> Bool {
  require 0 <= index < before.riders.size

  (single, stop, beat) = (rider.single, rider.at, before.beat)
  rack = before.racks.get(stop) else return false
  now = after.racks.get(stop) else return false
  others_stay = every other: StopId {
    other == stop or identical(after.racks.get(other), before.racks.get(other))
  }

  is_seen = now.has_just_seen(single.sock.pattern, rack)
  if not (is_seen and others_stay and after.strays == before.strays) { return false }

  // It takes its twin.
  if rack.twin_of(single.sock) is some(twin) {
    pair = after.pairs.last() else return false
    return replaces(before, index, none, after)
      and after.pairs == before.pairs + [pair]
      and (pair.waited, pair.passed, pair.rack, pair.beat) == (twin.single, single, stop, beat)
      and now.waiters == rack.without(twin)
  }

  // Or else it's hung on a free peg.
  if rack.waiters.size < peg_count {
    return replaces(before, index, none, after)
      and after.pairs == before.pairs
      and now.has_hung(single, beat, rack.waiters)
  }

  // Or else it's hung in place of the stalest sock, which rides on with its own `poured_at`.
  released = rack.stalest() else return false
  release = Release { rack: stop, peg: released.peg, beat }
  replaces(before, index, Rider { ..rider, single: released.single, release }, after)
    and after.pairs == before.pairs
    and now.has_hung(single, beat, rack.without(released))
}

// The rider at `index` makes way for `rider`, or for nobody, and the others stay as they were.
spec fn replaces(before: Laundry, index: Int, rider: Rider?, after: Laundry) -> Bool {
  require 0 <= index < before.riders.size

  (earlier, later) = (before.riders[..index], before.riders[index + 1..])
  after.riders == if rider is some(staying) { earlier + [staying] + later } else { earlier + later }
}
