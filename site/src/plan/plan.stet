// The belts, forks and racks as the player has laid them out. A Plan is a plain value, with no
// socks in it, so undoing a change is only going back to an earlier one.
//
// This file says what a plan is, and the rules that it keeps. Its parts do the work.
import shading { Vec2 }
import ../rules/fork { Fork }
import ../rules/routes { Branch, Routes, Stop, StopId }
import ../rules/sock { Sock }
import ./hall
import ./path { Spot }

part lookup, loops, rack_sites, room, routing, terms

pub const most_racks = 20
pub const most_stops = 4000

// How far from a belt the pointer may be and still touch it.
pub const reach: F32 = 4.5

const shortest_loop = 10

// `off_belt` is for any place that has to be on a belt and isn't. The end of a stroke has its own
// advice.
pub table Refusal | message: Str {
  off_belt        | "That has to be on a belt."
  ends_off_belt   | "End on a belt, so that the socks can get back."
  too_short       | "That's too short for a loop."
  too_long        | "The laundry has run out of belt."
  blocked         | "Belts have to stay on the open floor."
  crowded         | "There's no room there. Try further along the belt."
  no_racks_left   | "Every rack is in use. Take one down first."
  under_rack      | "A belt would run under a rack without calling at it."
  crowded_merge   | "A belt would run under a rack here, and there's no room where the belts join."
  broken          | "A belt can't have a gap or a kink in it."
  not_a_rack      | "Only a rack can be closed."
}

pub data Source { stop: StopId, fork: Fork }

// A belt's stops are numbered on from `first`, and its last one leads to `joins`. Every belt but
// the ring is a loop, which leaves an older belt at its `source` and joins an older one.
pub data Belt { first: StopId, spots: List<Spot>, joins: StopId, source: Source? }

pub fn Belt.has(self, stop: StopId) -> Bool { @first <= stop < @first + @spots.size }

pub fn Belt.after(self, stop: StopId) -> StopId {
  if @has(stop + 1) { stop + 1 } else { @joins }
}

// Its stops, with the ones that it leaves and joins.
pub fn Belt.course(self) -> List<StopId> {
  spec before = if @source is none { 0 } else { 1 }
  claim result.size == before + @spots.size + 1 and result.last() == @joins
  claim if @source is some(source) { result[0] == source.stop }
  claim every stop in @first..@end() { result[before + stop - @first] == stop }

  own = List.filled_by(@spots.size, k => @first + k) + [@joins]
  if @source is some(source) { [source.stop] + own } else { own }
}

// A loop's sign stands a little way in, where it has begun to turn away.
pub fn Belt.sign(self) -> Spot { @spots[min(6, @spots.size - 1)] }

// Erasing a belt doesn't renumber the other belts' stops, so the socks on them stay where they are.
// `closed` are the racks that hang no more socks.
pub type Plan {
  pub readonly belts: List<Belt>,
  pub readonly racks: List<StopId> = [],
  pub readonly closed: List<StopId> = [],
  pub readonly chute: StopId,
  pub readonly next_stop: StopId,
}
  // The ring comes first. It has the intake and the chute, and comes round to itself.
  claim @belts.first() is some(ring)
    and ring.source is none
    and ring.first == routes.intake
    and ring.has(ring.joins)
    and ring.has(@chute)
  // No two belts share a stop, and a new belt's stops are new.
  claim every belt in @belts { belt.first < belt.end() <= @next_stop }
  claim every later in 0..@belts.size {
    every earlier in 0..later { @belts[earlier].end() <= @belts[later].first }
  }
  claim every method { @next_stop >= old @next_stop }
  // Every loop leaves and joins belts that are there, so no sock can fall off an end.
  claim every loop_index in 1..@belts.size {
    belt = @belts[loop_index]
    belt.source is some(source)
      and source.stop < belt.first
      and @has(source.stop)
      and belt.joins < belt.first
      and @has(belt.joins)
  }
  // No stop has two forks, of which one would have to be ignored.
  claim every later in 0..@belts.size {
    every earlier in 0..later { @belts[earlier].source?.stop != @belts[later].source?.stop }
  }
  // Every rack is on a belt, and none is at the intake, where socks land without passing it.
  claim @racks.size <= most_racks
  claim every rack in @racks { @has(rack) and rack != routes.intake }
  // A belt passes under a rack only by way of the rack's own stop, so its socks call there.
  claim every rack in @racks {
    every belt in @belts { calls_at(@belts, belt, rack) }
  }
  // A fork holds until the player changes that fork, or erases its loop.
  claim every method except [set_fork] { @keeps_forks_of(old self) }
  claim every method except [set_fork, erase_loop, strip] { @builds_on(old self) }
  // A new rack is open, and a rack that stays is closed or opened only by the player.
  claim every stop in @closed { @racks.has(stop) }
  claim every method except [set_closed] { @keeps_closed_as(old self) }

// The ring follows these points, and then goes on from its own spot that's nearest to its end.
pub fn Plan.new(points: [Vec2], chute_near: Vec2) -> Plan {
  spots = path.smooth(points)
  if spots.size < shortest_loop { panic("the ring is too short") }
  joins = nearest(spots[..spots.size / 2], spots[spots.size - 1].at)
  belt = Belt { first: 0, spots: spots[..spots.size - 1], joins, source: none }
  Plan { belts: [belt], chute: nearest(belt.spots, chute_near), next_stop: belt.spots.size }
}

// Leaves only the ring.
pub fn Plan.strip(edit self) {
  @belts.truncate(1)
  @racks.clear()
  @closed.clear()
}

// No belt that's added from now on will have a stop below this one.
pub fn Plan.retire_stops_below(edit self, stop: StopId) { @next_stop = max(@next_stop, stop) }
