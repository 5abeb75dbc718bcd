import shading { vec2 }
import ../helpers/plans { Edit, apply, dip, stroke }
import ./layouts { Layout }

const off_the_dip: List<(Int, Int)> = [(115, 60), (115, 80), (110, 106)]

// Every stop leads to one that's next to it, so no sock falls off an end or jumps across the hall.
fn expect_sound(plan: Plan) {
  routes = plan.routes()
  for id, stop in routes.stops {
    expect 0.5 < plan.distance(stop.next, plan.spot(id).at) < 1.6
    if stop.branch is some(branch) { expect plan.distance(branch.first, plan.spot(id).at) < 1.6 }
  }

  expect routes.stops.count((_, stop) => stop.branch is not none) == plan.belts.size - 1
  expect routes.racks.all(rack => routes.stops.has(rack)) and routes.stops.has(routes.chute)
}

test "a loop leaves near the start of its stroke, follows it, and joins near its end" {
  var plan = layouts.bare_ring()
  fork = plan.add_loop(stroke(dip))
  expect plan.distance(fork, vec2(97.0, 22.0)) < 1.0
  expect plan.stop_near(vec2(115.0, 60.0)) is some(stop) and plan.belts[1].has(stop)
  expect plan.distance(plan.belts[1].joins, vec2(134.0, 22.0)) < 5.0
  expect plan.forks() == [Source { stop: fork, fork: :coin }]
  expect_sound(plan)
}

test "each layout is sound, and can be built over any other" {
  var plan = layouts.starter()
  for layout in Layout.all.reversed() {
    before = plan.routes().stops.keys().filter(stop => not plan.belts[0].has(stop))
    plan = layouts.lay_out(layout, plan)
    expect_sound(plan)
    expect not before.any(stop => plan.routes().stops.has(stop))
  }

  expect plan.belts.map(belt => belt.spots) == layouts.starter().belts.map(belt => belt.spots)
}

test "a stroke that can't be a loop is refused" {
  plan = layouts.bare_ring()
  expect plan.loop_along([]) fails Refusal.off_belt
  expect plan.loop_along(stroke([(120, 64), (120, 22)])) fails Refusal.off_belt
  expect plan.loop_along(stroke([(120, 22), (120, 64)])) fails Refusal.ends_off_belt
  expect plan.loop_along(stroke([(120, 22), (122, 23)])) fails Refusal.too_short
  expect plan.loop_along(stroke([(166, 50), (210, 40), (166, 70)])) fails Refusal.blocked
  zigzag = List.filled_by(101, k => (120, if k % 2 == 0 { 22 } else { 106 }))
  expect plan.loop_along(stroke(zigzag)) fails Refusal.too_long
}

test "erasing a loop takes the loops and racks that rest on it, and nothing else" {
  var plan = layouts.bare_ring()
  _ = plan.add_loop(stroke(dip))
  _ = plan.add_loop(stroke(off_the_dip))
  kept = plan.add_loop(stroke([(166, 50), (148, 64), (166, 80)]))
  _ = plan.add_rack(vec2(114.0, 85.0))
  on_ring = plan.add_rack(vec2(74.0, 80.0))
  plan.erase_loop(0)
  expect plan.belts.size == 4
  plan.erase_loop(plan.belts[1].first)
  expect plan.forks().map(source => source.stop) == [kept] and plan.racks == [on_ring]
  expect_sound(plan)
}

// The forks that the socks would meet, from the oldest loop's to the newest's.
fn forks_in_use(plan: Plan) -> List<Fork> {
  routes = plan.routes()
  plan.forks().filter_map(source => routes.stops[source.stop].branch?.fork)
}

test "setting one fork leaves the others as they were" {
  which = each(0..5)
  var plan = layouts.starter(), wanted = forks_in_use(plan)
  wanted[which] = :by_size([:large])
  plan.set_fork(plan.forks()[which].stop, :by_size([:large]))
  expect forks_in_use(plan) == wanted
}

test "the forks that outlast an erased loop keep their patterns" {
  var plan = layouts.starter()

  // The blue loop rests on this one.
  plan.erase_loop(plan.belts[2].first)
  expect forks_in_use(plan) == [
    :by_color([:red, :orange]),
    :by_stripe([:banded, :zigzag, :dotted, :candy]),
    :by_size([:small]),
  ]
}

test "racks need room, and there are only twenty" {
  var plan = layouts.bare_ring()
  for k in 0..20 { _ = plan.add_rack(plan.spot(70 + k * 11).at) }
  expect plan.rack_site(plan.spot(20).at) fails Refusal.no_racks_left
  plan.erase_rack(70)
  expect plan.rack_site(plan.spot(76).at) fails Refusal.crowded
  expect plan.rack_site(plan.spot(0).at) fails Refusal.crowded
  expect plan.rack_site(plan.spot(70).at) == 70
}

test "a closed rack is one of the twenty, and takes up the same room" {
  var plan = layouts.bare_ring()
  for k in 0..20 {
    plan.set_closed(plan.add_rack(plan.spot(70 + k * 11).at), true)
  }

  expect plan.routes().closed == plan.racks
  expect plan.rack_site(plan.spot(20).at) fails Refusal.no_racks_left
  plan.erase_rack(70)
  expect plan.rack_site(plan.spot(76).at) fails Refusal.crowded
}

test "a new rack is open, even where a closed one stood, and so is every rack of a layout" {
  var plan = layouts.starter()
  racks = copy plan.racks
  for rack in racks { plan.set_closed(rack, true) }
  expect Layout.all.all(layout => layouts.lay_out(layout, plan).closed.is_empty())

  plan.erase_rack(racks[4])
  expect plan.add_rack(vec2(159.0, 28.0)) == racks[4]
  plan.erase_loop(racks[1])
  expect plan.closed == [racks[0], racks[3], racks[5], racks[6]]
}

test "whatever is drawn or erased, the belts stay joined up" (edits: List<Edit>) {
  var plan = layouts.bare_ring()
  for change in edits[..min(edits.size, 8)] {
    apply(edit plan, change) catch _ { continue }
    expect_sound(plan)
  }
}
