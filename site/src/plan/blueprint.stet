// A plan's loops, forks and racks, without its stops' numbers, which depend on all that was built
// and erased before. This is how belts are saved and compared. A Blueprint may have been written by
// hand, so it's only used by building it, which checks it.
import json { Json }
import shading { vec2 }
import ../rules/fork { Fork }
import ../rules/routes { StopId }
import ./path { Spot }
import ./plan { Belt, Plan, Refusal, Source, index_of_belt }

// Belt 0 is the ring, and the loops follow. `stop` counts along that belt, from 0.
pub data Place { belt: Int, stop: Int }

// Each spot is its x and y, and then its heading's.
pub data Loop { leaves: Place, joins: Place, fork: Fork, spots: List<(F32, F32, F32, F32)> }

// The loops are in the order that they were built, which decides which goes over at a bridge.
// Belts that were saved before racks could close have no `closed`.
pub data Blueprint { loops: List<Loop>, racks: List<Place>, closed: List<Place> = [] }
pub Blueprint is Json { is_saved = true }

// Whether the plan has just these loops, forks and racks, spot for spot, with these racks closed.
spec fn Blueprint.describes(self, plan: Plan) -> Bool {
  plan.belts.size == @loops.size + 1
    and plan.racks.size == @racks.size
    and every k, drawn in @loops { drawn.describes(plan.belts, plan.belts[k + 1]) }
    and every k, place in @racks { place.is_at(plan.belts, plan.racks[k]) }
    and every stop: StopId {
      plan.closed.has(stop) == @closed.any(place => place.is_at(plan.belts, stop))
    }
}

spec fn Loop.describes(self, belts: [Belt], belt: Belt) -> Bool {
  belt.source is some(source)
    and source.fork == @fork
    and @leaves.is_at(belts, source.stop)
    and @joins.is_at(belts, belt.joins)
    and belt.spots.size == @spots.size
    and every k, spot in belt.spots {
      identical(@spots[k], (spot.at.x, spot.at.y, spot.heading.x, spot.heading.y))
    }
}

spec fn Place.is_at(self, belts: [Belt], stop: StopId) -> Bool {
  0 <= @belt < belts.size and belts[@belt].has(stop) and stop == belts[@belt].first + @stop
}

pub fn Blueprint.of(plan: Plan) -> Blueprint {
  claim result.describes(plan)

  draw_up(plan.belts, plan.racks, plan.closed)
}

// `belts` begins with the ring.
fn draw_up(belts: [Belt], racks: [StopId], closed: [StopId]) -> Blueprint {
  Blueprint {
    loops: belts[1..].map(belt => loop_of(belts, belt)),
    racks: racks.map(rack => place_of(belts, rack)),
    closed: closed.map(rack => place_of(belts, rack)),
  }
}

fn loop_of(belts: [Belt], belt: Belt) -> Loop {
  source = belt.source else panic("a loop has a source")
  Loop {
    leaves: place_of(belts, source.stop),
    joins: place_of(belts, belt.joins),
    fork: source.fork,
    spots: belt.spots.map(spot => (spot.at.x, spot.at.y, spot.heading.x, spot.heading.y)),
  }
}

fn place_of(belts: [Belt], stop: StopId) -> Place {
  belt = index_of_belt(belts, stop)
  Place { belt, stop: stop - belts[belt].first }
}

// Takes down all that's on the ring, and builds these belts there, on new stops.
pub fn Blueprint.build(self, take plan: Plan) -> Plan {
  claim if succeeds {
    @describes(result) and identical(result.belts[0], old plan.belts[0])
  }

  // Strays may still be flying from the stops that were taken down.
  claim if succeeds {
    every belt in result.belts[1..] { belt.first >= old plan.next_stop }
  }

  plan.strip()
  for index, drawn in @loops {
    invariant plan.belts.size == index + 1 and plan.racks.is_empty()
    invariant identical(plan.belts[0], old plan.belts[0]) and plan.next_stop >= old plan.next_stop
    invariant every k in 0..index {
      @loops[k].describes(plan.belts, plan.belts[k + 1])
        and plan.belts[k + 1].first >= old plan.next_stop
    }

    source = Source { stop: stop_at(plan, drawn.leaves), fork: drawn.fork }
    spots = drawn.spots.map(((x, y, dx, dy)) => Spot { at: vec2(x, y), heading: vec2(dx, dy) })
    plan.restore_loop(source, spots, stop_at(plan, drawn.joins))
  }

  spec belts = plan.belts
  for index, rack in @racks {
    invariant identical(plan.belts, belts) and plan.racks.size == index

    plan.restore_rack(stop_at(plan, rack))
  }

  for place in @closed {
    rack = stop_at(plan, place)
    if not plan.racks.has(rack) { fail Refusal.not_a_rack }
    plan.set_closed(rack, true)
  }

  plan
}

fn stop_at(plan: Plan, place: Place) -> StopId {
  belt = plan.belts.get(place.belt) else fail Refusal.off_belt
  if not (0 <= place.stop < belt.spots.size) { fail Refusal.off_belt }
  belt.first + place.stop
}

// Two plans have the same Shape if they have the same loops, forks and racks, and the same racks
// closed, in whatever order that was done.
pub type Shape { text: Text }

pub fn Shape.of(plan: Plan) -> Shape {
  // No two loops have their signs in one place.
  loops = plan.belts[1..].sorted_by(belt => (belt.sign().at.x, belt.sign().at.y))
  var tidy = draw_up(plan.belts[..1] + loops, plan.racks, plan.closed)
  tidy.racks.sort_by(place => (place.belt, place.stop))
  tidy.closed.sort_by(place => (place.belt, place.stop))
  for edit drawn in tidy.loops { drawn.fork = drawn.fork.tidied() }
  Shape { text: json.encode(tidy) }
}
