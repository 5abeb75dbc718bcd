// Wherever the middle of a belt runs under a rack's disc, its socks call at that rack on that pass.
import shading { Vec2, vec2 }
import ../helpers/plans { Edit, apply, dip, stroke }
import ../rules/routes { StopId, intake }
import ../scene/lens { distance_to_line }
import ../world { World }
import ./hall
import ./layouts { Layout }
import ./plan { Plan, Refusal }

test "a rack where the new socks join the ring is called at from the well and from the ring" {
  var plan = layouts.starter()
  rack = plan.add_rack(vec2(74.0, 55.0))
  var world = World.new(1, plan), comes_from = Set<StopId>()
  for _ in 0..600 {
    world.run(0.1)
    for rider in world.laundry.riders {
      if rider.at == rack { comes_from.add(rider.from) }
    }
  }

  // They come from the well, and from the ring's last stop.
  expect comes_from == Set.of([rack - 1, plan.belts[0].spots.size - 1])
  expect (plan.spot(rack).at - vec2(74.0, 55.0)).length() < hall.rack_radius
}

test "a tap anywhere on a merge puts the rack where the belts have joined" {
  plan = layouts.lay_out(each(Layout.starter, Layout.bare_ring), layouts.bare_ring())
  ways = Survey.new(plan).ways
  for belt in plan.belts {
    var arriving: List<StopId> = [belt.joins]
    for _ in 0..7 {
      arriving = ways.keys().filter(stop => ways[stop].any(to => arriving.has(to)))
      expect arriving.size == 2
      for stop in arriving { expect plan.rack_site(plan.spot(stop).at) == belt.joins }
    }
  }
}

test "a tap on a merge is refused if a rack or a third belt is where the belts join" {
  var plan = layouts.bare_ring()
  if each(true, false) {
    _ = plan.add_rack(vec2(74.0, 44.0))
  } else {
    _ = plan.add_loop([vec2(166.0, 50.0), vec2(58.0, 50.0), vec2(58.0, 22.0), vec2(100.0, 22.0)])
  }

  before = copy plan
  expect plan.add_rack(vec2(74.0, 58.0)) fails Refusal.crowded_merge
  expect plan == before
}

test "a crossing isn't a merge, even if its belts join soon afterward" {
  var plan = layouts.bare_ring()
  _ = plan.add_loop([vec2(110.0, 106.0), vec2(110.0, 10.0), vec2(124.0, 10.0), vec2(128.0, 22.0)])
  expect plan.rack_site(vec2(110.0, 22.0)) fails Refusal.under_rack
}

test "a loop may join a belt just before a rack, but not just after it" {
  var plan = layouts.bare_ring()
  joins = plan.loop_along(stroke(dip)).joins
  offset = each(-4..=4)
  _ = plan.add_rack(plan.spot(joins + offset).at)
  if offset >= 0 {
    expect plan.loop_along(stroke(dip)).joins == joins
  } else {
    expect plan.loop_along(stroke(dip)) fails Refusal.under_rack
  }
}

// ## A plain model, which follows every way that a sock could go

// The belts' middles, as straight lines from stop to stop.
data Survey { ways: Map<StopId, List<StopId>>, places: Map<StopId, Vec2> }

fn Survey.new(plan: Plan) -> Survey {
  stops = plan.routes().stops
  var survey = Survey { ways: Map(), places: Map.of(stops.keys(), id => (id, plan.spot(id).at)) }
  for id, stop in stops {
    survey.ways[id] = [stop.next]
    if stop.branch is some(branch) { survey.ways[id].push(branch.first) }
  }

  survey
}

// Whether a sock could come under a disc at this stop, and leave it again without having been
// there.
fn Survey.can_slip_past(self, rack: StopId, radius: F32) -> Bool {
  center = @places[rack]
  var to_visit = List<StopId>(), seen = Set<StopId>()
  if (@places[intake] - center).length() < radius { to_visit.push(intake) }
  for from, ways in @ways {
    if (@places[from] - center).length() < radius { continue }
    to_visit.append(
      ways.filter(to => distance_to_line(center, @places[from], @places[to]) < radius)
    )
  }

  while to_visit.pop() is some(stop) {
    if stop == rack or not seen.add(stop) { continue }
    if (@places[stop] - center).length() >= radius { return true }
    to_visit.extend(@ways[stop])
  }

  false
}

// At a disc's very edge, the model and the plan may round differently.
const sliver: F32 = 0.01

fn expect_no_sock_slips_past(plan: Plan) {
  survey = Survey.new(plan)
  expect not plan.racks.any(rack => survey.can_slip_past(rack, hall.rack_radius - sliver))
}

test "no sock can slip past a new rack, which is moved or refused only if one could have" {
  plan = layouts.lay_out(each(Layout.all), layouts.bare_ring())
  expect_no_sock_slips_past(plan)
  survey = Survey.new(plan)
  for _, point in survey.places {
    touched = plan.stop_near(point) else panic("it's on a belt")
    has_reason = survey.can_slip_past(touched, hall.rack_radius + sliver)
    site = plan.rack_site(point) catch refusal {
      expect refusal == :crowded or has_reason
      continue
    }

    expect not survey.can_slip_past(site, hall.rack_radius - sliver)
    expect site == touched or (has_reason and plan.belts.any(belt => belt.joins == site))
  }
}

test "a new loop takes no sock past a rack, and is refused for that only if it would have" {
  set_time_limit(2m)
  plan = layouts.lay_out(each(Layout.starter, Layout.rainbow), layouts.bare_ring())
  spots = plan.belts.flat_map(belt => belt.spots)
  for k in 0..spots.size by 3 {
    var built = copy plan
    ends = [spots[k * 37 % spots.size].at, spots[k].at]
    _ = built.add_loop(ends) catch refusal {
      if refusal == :under_rack { expect would_slip_past(plan, ends) }
    }

    expect_no_sock_slips_past(built)
  }
}

// The loop is built with the racks out of its way.
fn would_slip_past(plan: Plan, ends: [Vec2]) -> Bool {
  var built = copy plan
  for rack in plan.racks { built.erase_rack(rack) }
  _ = built.add_loop(ends)
  survey = Survey.new(built)
  plan.racks.any(rack => survey.can_slip_past(rack, hall.rack_radius + sliver))
}

test "however the belts are built, no sock can ride under a rack without calling" (
  edits: List<Edit>,
) {
  set_time_limit(2m)
  var plan = layouts.starter()
  for change in edits[..min(edits.size, 12)] {
    apply(edit plan, change) catch _ { continue }
    expect_no_sock_slips_past(plan)
  }
}
