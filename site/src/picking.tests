// What a tap picks, against what the shaders paint there.
import random
import shading { Vec2, vec2 }
import ./editor { Editor }
import ./looking { bridging_loop }
import ./marks
import ./plan/blueprint { crowded_plan }
import ./plan/layouts { Layout }
import ./plan/plan { Edit, Plan, apply }
import ./scene/belts { Belts, painted_belt }

fn bridged_starter() -> Plan {
  var plan = layouts.starter()
  _ = plan.add_loop(bridging_loop.map(((x, y)) => vec2(F32(x), F32(y))))
  plan
}

// The plan that the eraser should leave.
fn erased_at(take plan: Plan, belts: Belts, point: Vec2) -> Plan {
  stop = (painted_belt(plan, belts, point)?.first else plan.stop_near(point) else return plan)
  plan.erase_loop(stop)
  plan
}

// The points are on the belts and the floor beside them.
fn expect_taps_match_picture(plan: Plan, seed: Int, count: Int) {
  var editor = Editor.new(plan), rng = random.new(seed)
  editor.pick_up(:erase)
  (belts, spots) = (Belts.new(plan), plan.belts.flat_map(belt => belt.spots))
  for turn in 0..count {
    point = spots[rng.below(spots.size)].at + vec2(F32(rng.float()), F32(rng.float())) * 10.0 - 5.0
    if editor.part_at(point) is not none { continue }
    wanted = erased_at(plan, belts, point)
    gone = plan.belts.filter(belt => not wanted.belts.any(kept => kept.first == belt.first))
    chalked = marks.of(editor, point).filter(mark => mark.tone == :refused).map(mark => mark.at)
    expect chalked == gone.flat_map(belt => belt.spots.map(spot => spot.at))

    // A change takes much longer than the chalk.
    if turn % (count / 10) == 0 {
      var tapped = copy editor
      tapped.tap(point)
      expect tapped.plan == wanted
    }
  }
}

test "on the menu's layouts, the eraser and its chalk pick what's painted on top" {
  set_time_limit(2m)
  expect_taps_match_picture(layouts.lay_out(each(Layout.all), layouts.bare_ring()), 1, 2000)
}

test "whatever is drawn, the eraser and its chalk pick what's painted on top" (
  edits: List<Edit>,
  seed: Int,
) {
  set_time_limit(2m)
  var plan = bridged_starter()
  for change in edits[..min(edits.size, 12)] {
    apply(edit plan, change) catch _ { continue }
  }

  expect_taps_match_picture(plan, seed, 100)
}

test "in a hall that's packed with bridges, the eraser and its chalk pick what's painted on top" {
  set_time_limit(5m)
  expect_taps_match_picture(crowded_plan(0), 1, 2000)
}

test "the eraser goes by the belts as they are now, after it has taken one and after Undo" {
  var editor = Editor.new(bridged_starter())
  editor.pick_up(:erase)
  (bridge, under) = (editor.plan.belts[6].first, editor.plan.belts[2].first)
  point = vec2(111.0, 35.0)
  editor.tap(point)
  expect editor.loop_at(point) == under
  editor.undo()
  expect editor.loop_at(point) == bridge
}
