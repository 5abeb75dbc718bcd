import ../helpers/plans { Edit, apply, crowded_plan, dip, stroke }
import ./layouts { Layout }
import ./plan

// All that can be seen of a plan, with places in the hall for its stops' numbers.
fn seen(plan: Plan) -> (List<(List<Spot>, Fork?)>, List<(Spot, Bool)>) {
  (
    plan.belts.map(belt => (belt.course().map(stop => plan.spot(stop)), belt.source?.fork)),
    plan.racks.map(rack => (plan.spot(rack), plan.closed.has(rack))),
  )
}

fn expect_comes_back(plan: Plan) {
  saved = json.decode<Blueprint>(json.encode(Blueprint.of(plan)))
  for built in [saved.build(layouts.bare_ring()), saved.build(plan)] {
    expect seen(built) == seen(plan) and Shape.of(built) == Shape.of(plan)
  }

  expect saved.build(plan).belts[1..].all(belt => belt.first >= plan.next_stop)
}

test "each layout comes back from its text just as it was, on new stops" {
  expect_comes_back(layouts.lay_out(each(Layout.all), layouts.starter()))
}

test "whatever is drawn or erased comes back just as it was" (edits: List<Edit>, fork: Fork) {
  set_time_limit(2m)
  var plan = layouts.starter()
  plan.set_fork(plan.forks()[0].stop, fork)
  for change in edits[..min(edits.size, 12)] {
    apply(edit plan, change) catch _ { continue }
  }

  expect_comes_back(plan)
}

test "a hall that's packed with loops and racks comes back just as it was" {
  set_time_limit(2m)
  var plan = crowded_plan(each(0..3))
  expect plan.racks.size == 20 and plan.belts.sum(belt => belt.spots.size) > 3900
  expect_comes_back(plan)
  for rack in plan.racks.reversed() { plan.set_closed(rack, true) }
  expect_comes_back(plan)
}

// ## Which belts are the same

const strokes: List<List<(Int, Int)>> = [dip, [(166, 50), (148, 64), (166, 80)]]

fn built_in_order(order: [Int], fork: Fork) -> Plan {
  var plan = layouts.lay_out(:bare_ring, layouts.lay_out(Layout.all[order[0]], layouts.bare_ring()))
  for k in order {
    _ = plan.add_loop(stroke(strokes[k]), fork: if k == 0 { fork } else { :coin })
    _ = plan.add_rack(stroke(strokes[k])[1])
  }

  plan
}

test "belts are the same in whatever order they were built, and any change makes them differ" {
  plan = built_in_order([0, 1], :by_color([:red, :blue]))
  expect Shape.of(built_in_order([1, 0], :by_color([:blue, :red]))) == Shape.of(plan)

  var moved = copy plan
  moved.erase_rack(plan.racks[0])
  without_rack = copy moved
  moved.restore_rack(plan.racks[0] + 1)
  others = [moved, without_rack, built_in_order([0, 1], :by_color([:red])), layouts.bare_ring()]
  expect others.all(other => Shape.of(other) != Shape.of(plan))
}

test "belts differ by which racks are closed, and not by the order of closing or building" {
  var plan = built_in_order([0, 1], :coin), other = built_in_order([1, 0], :coin)
  var shapes: List<Shape> = [Shape.of(plan)]
  for (rack, is_closed) in [(0, true), (1, true), (0, false)] {
    plan.set_closed(plan.racks[rack], is_closed)
    expect not shapes.has(Shape.of(plan))
    shapes.push(Shape.of(plan))
    expect_comes_back(plan)
  }

  // The first rack of one plan is the second of the other.
  for (rack, is_closed, shape) in [(0, true, 3), (1, true, 2), (0, false, 1), (1, false, 0)] {
    other.set_closed(other.racks[rack], is_closed)
    expect Shape.of(other) == shapes[shape]
  }
}

// ## Blueprints that have been changed by hand

fn refusal_of(change: fn(edit Blueprint)) -> Refusal? {
  var blueprint = Blueprint.of(layouts.starter())
  change(edit blueprint)
  _ = blueprint.build(layouts.bare_ring()) catch refusal { return refusal }
  none
}

fn place_near(x: F32, y: F32) -> Place {
  plan = layouts.starter()
  place_of(plan.belts, plan.stop_near(vec2(x, y)) else panic("there's no belt there"))
}

test "a loop has to leave and join older belts, just where its ends are" {
  for (belt, stop) in [(9, 0), (-1, 0), (0, -1), (0, 9999), (2, 0), (3, 0), (0, Int.max_value())] {
    expect refusal_of(it => it.loops[1].joins = Place { belt, stop }) == :off_belt
    expect refusal_of(it => it.loops[1].leaves = Place { belt, stop }) == :off_belt
    expect belt is 2 | 3 or refusal_of(it => it.racks[0] = Place { belt, stop }) == :off_belt
  }

  for shift in [-1, 1, 40] {
    expect refusal_of(it => it.loops[0].joins.stop += shift) == :broken
    expect refusal_of(it => it.loops[0].leaves.stop += shift) == :broken
  }

  expect refusal_of(it => it.loops[0].spots = []) == :too_short
  expect refusal_of(it => it.loops.push(copy it.loops[0])) == :crowded
}

test "a loop can't have a gap, a kink, a false heading or a number that isn't one" {
  expect refusal_of(it => _ = it.loops[0].spots.remove(20)) == :broken
  expect refusal_of(it => it.loops[0].spots[20].0 -= 0.7) == :broken
  for bad in [F32(0.0), 1e30, F32(0.0) / 0.0] {
    expect refusal_of(it => it.loops[0].spots[20].1 = bad) == :broken
    expect refusal_of(it => it.loops[0].spots[20].2 = bad) == :broken
  }
}

test "a rack can't be on a crossing, a merge, a sign, another rack or the intake" {
  for (x, y) in [(F32(111.0), F32(60.0)), (166.0, 62.0)] {
    expect refusal_of(it => it.racks.push(place_near(x, y))) == :under_rack
  }

  for place in [Place { belt: 1, stop: 6 }, place_near(54.0, 11.0), Place { belt: 0, stop: 0 }] {
    expect refusal_of(it => it.racks.push(place)) == :crowded
  }
}

test "only a rack can be closed" {
  expect refusal_of(it => it.closed = [place_near(54.0, 11.0)]) is none
  expect refusal_of(it => it.closed = [place_near(74.0, 80.0)]) == :not_a_rack
  expect refusal_of(it => it.closed = [Place { belt: 9, stop: 0 }]) == :off_belt
}

test "there can be twenty racks, and no more" {
  racks = List.filled_by(21, k => Place { belt: 0, stop: 70 + k * 11 })
  expect Blueprint { loops: [], racks: racks[..20] }.build(layouts.bare_ring()).racks.size == 20
  expect Blueprint { loops: [], racks }.build(layouts.bare_ring()) fails Refusal.no_racks_left
}

// The ring's top is straight, so a loop that's slid along it still meets it at both ends.
test "a loop can't be slid on to the quilt" {
  var plan = layouts.bare_ring()
  _ = plan.add_loop(stroke([(102, 22), (102, 44), (172, 44), (172, 4), (106, 4), (110, 22)]))
  var blueprint = Blueprint.of(plan)
  edit slid = blueprint.loops[0]
  gap = plan.spot(slid.leaves.stop + 12).at.x - plan.spot(slid.leaves.stop).at.x
  (slid.leaves.stop, slid.joins.stop) = (slid.leaves.stop + 12, slid.joins.stop + 12)
  for edit spot in slid.spots { spot.0 += gap }
  expect blueprint.build(plan) fails Refusal.blocked
}

test "two loops that would each fit can't use more belt than the laundry has" {
  loops = [100, 120].map(x => {
    var plan = layouts.bare_ring()
    _ = plan.add_loop(stroke(List.filled_by(25, k => (x, if k % 2 == 0 { 22 } else { 120 }))))
    Blueprint.of(plan).loops[0]
  })

  expect Blueprint { loops, racks: [] }.build(layouts.bare_ring()) fails Refusal.too_long
}
