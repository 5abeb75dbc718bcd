// What has to happen to a sock on its turn in a beat. Nothing here is ever run: these are the rules
// that laundry.stet is proved to follow, so they mustn't call the code that moves socks.
import ./laundry { Laundry, Release, Rider, Stray, belt_capacity, longest_search, patience }
import ./rack { Rack, Single, Waiter, peg_count }
import ./routes { Routes, StopId, intake }

// A beat has two rounds. The socks that find a twin waiting have their turns in the first, and so
// leave the belts. All the rest have theirs in the second.
pub type Round = twins_only | everyone

// Whether `moments` shows the riders from `first` on going through one round of this beat, starting
// from `before`. It's the latest moment first, since the last rider goes first.
pub spec fn are_taken_from(
  first: Int,
  round: Round,
  beat: Int,
  before: Laundry,
  moments: [Laundry],
) -> Bool {
  require 0 <= first <= before.riders.size

  if moments.size != before.riders.size - first + 1 { return false }
  start = moments[moments.size - 1]
  has_one_turn_each = every index in first..before.riders.size {
    (due, done) = (moments[index - first + 1], moments[index - first])
    due.riders.get(index) == before.riders[index]
      and if round == :everyone or twin_ahead(due, beat, before.riders[index]) is not none {
        is_taken(due, index, done)
      } else {
        identical(done, due)
      }
  }

  start.riders == before.riders
    and moves_only_riders(before, start)
    and has_one_turn_each
    and every moment in moments {
      moment.beat == beat
        and identical(moment.routes, before.routes)
        and moment.unpoured == before.unpoured
    }
}

// Whether `after` is `before` with this many socks poured in, or as many as it has socks and room
// for.
pub spec fn has_poured(before: Laundry, most: Int, after: Laundry) -> Bool {
  require most >= 0

  count = min(min(most, before.unpoured.size), max(belt_capacity - before.riders.size, 0))
  left = before.unpoured.size - count
  moves_only_riders(before, after)
    and after.unpoured == before.unpoured[..left]
    and after.riders.size == before.riders.size + count
    and after.riders[..before.riders.size] == before.riders
    and every k in 0..count {
      single = Single {
        sock: before.unpoured[before.unpoured.size - 1 - k],
        poured_at: before.beat,
      }

      after.riders[before.riders.size + k] == Rider { single, from: intake, at: intake }
    }
}

spec fn moves_only_riders(before: Laundry, after: Laundry) -> Bool {
  after.strays == before.strays
    and after.pairs == before.pairs
    and identical(after.racks, before.racks)
}

// The stop that the belts take this sock to. It's none if the sock gives up, or its belt has gone.
pub spec fn destination(routes: Routes, beat: Int, rider: Rider) -> StopId? {
  stop = try routes.stops.get(rider.at)
  is_tired = beat - rider.single.poured_at >= patience
  if is_tired and rider.at == routes.chute { return none }
  if beat - rider.single.poured_at >= longest_search { return none }
  stop.next_for(rider.single.sock, beat)
}

// The twin that waits where this rider is about to go.
pub spec fn twin_ahead(laundry: Laundry, beat: Int, rider: Rider) -> Single? {
  rack = try laundry.racks.get(try destination(laundry.routes, beat, rider))
  rack.twin_of(rider.single.sock)?.single
}

// Whether no twin of this rider gets to its next stop before it, in the same beat.
pub spec fn leads_its_twins(laundry: Laundry, beat: Int, index: Int) -> Bool {
  require 0 <= index < laundry.riders.size

  every ahead in index + 1..laundry.riders.size {
    not ride_together(laundry.routes, beat, laundry.riders[ahead], laundry.riders[index])
  }
}

// Whether two riders are twins, and come to the same stop in this beat.
pub spec fn ride_together(routes: Routes, beat: Int, rider: Rider, other: Rider) -> Bool {
  rider.single.sock.is_twin_of(other.single.sock)
    and destination(routes, beat, rider) == destination(routes, beat, other)
}

// Whether `after` is `before` once the rider at `index` has had its turn.
pub spec fn is_taken(before: Laundry, index: Int, after: Laundry) -> Bool {
  opaque

  require 0 <= index < before.riders.size

  rider = before.riders[index]
  stop = destination(before.routes, before.beat, rider) else return gives_up(before, index, after)
  moved = Rider { ..rider, from: rider.at, at: stop }

  // A closed rack turns away every sock but one whose twin is waiting there.
  is_turned_away = before.routes.closed.has(stop) and twin_ahead(before, before.beat, rider) is none
  if before.racks.has(stop) and not is_turned_away {
    return meets_rack(before, index, moved, after)
  }

  replaces(before, index, moved, after) and moves_only_riders(before, after)
}

spec fn gives_up(before: Laundry, index: Int, after: Laundry) -> Bool {
  require 0 <= index < before.riders.size

  rider = before.riders[index]
  stray = Stray { sock: rider.single.sock, from: rider.at, beat: before.beat }
  replaces(before, index, none, after)
    and after.strays == before.strays + [stray]
    and after.pairs == before.pairs
    and identical(after.racks, before.racks)
}

// `rider` has just been brought to a rack.
pub spec fn meets_rack(before: Laundry, index: Int, rider: Rider, after: Laundry) -> Bool {
  require 0 <= index < before.riders.size

  (single, stop, beat) = (rider.single, rider.at, before.beat)
  rack = before.racks.get(stop) else return false
  now = after.racks.get(stop) else return false
  others_stay = every other: StopId {
    other == stop or identical(after.racks.get(other), before.racks.get(other))
  }

  is_seen = now.has_just_seen(single.sock.pattern, rack)
  is_counted = now.pairs_made - rack.pairs_made == after.pairs.size - before.pairs.size
  if not (is_seen and is_counted and others_stay and after.strays == before.strays) { return false }

  // It takes its twin.
  if rack.twin_of(single.sock) is some(twin) {
    pair = after.pairs.last() else return false
    return replaces(before, index, none, after)
      and after.pairs == before.pairs + [pair]
      and (pair.waited, pair.passed, pair.rack, pair.beat) == (twin.single, single, stop, beat)
      and now.waiters == rack.without(twin)
  }

  // Or else it's hung on a free peg.
  if rack.waiters.size < peg_count {
    return replaces(before, index, none, after)
      and after.pairs == before.pairs
      and now.has_hung(single, beat, rack.waiters)
  }

  // Or else it's hung in place of the stalest sock, which rides on with its own `poured_at`.
  released = rack.stalest() else return false
  release = Release { rack: stop, peg: released.peg, beat }
  replaces(before, index, Rider { ..rider, single: released.single, release }, after)
    and after.pairs == before.pairs
    and now.has_hung(single, beat, rack.without(released))
}

// The rider at `index` makes way for `rider`, or for nobody, and the others stay as they were.
spec fn replaces(before: Laundry, index: Int, rider: Rider?, after: Laundry) -> Bool {
  require 0 <= index < before.riders.size

  (earlier, later) = (before.riders[..index], before.riders[index + 1..])
  after.riders == if rider is some(staying) { earlier + [staying] + later } else { earlier + later }
}
