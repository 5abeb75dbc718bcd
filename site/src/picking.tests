// What a tap picks, against what the shaders paint there.
import math { tau }
import random
import shading { direction, vec2 }
import ./editor { Editor, Tool }
import ./helpers/plans { Edit, apply, bridging_loop, crowded_plan, stroke }
import ./marks
import ./plan/layouts { Layout }
import ./rules/fork { Fork }
import ./scene/belts { painted_belt }
import ./scene/racks { painted_rack }
import ./scene/signs { Signs, painted_sign }

fn bridged_starter() -> Plan {
  var plan = layouts.starter()
  _ = plan.add_loop(stroke(bridging_loop))
  plan
}

// The racks are drawn after the signs.
fn painted_part(plan: Plan, signs: Signs, point: Vec2) -> Part? {
  if painted_rack(plan, point) is some(rack) { return :rack(rack) }
  :fork(try painted_sign(plan, signs, point)?.source?.stop)
}

// The plan that the eraser should leave.
fn erased_at(take plan: Plan, belts: Belts, part: Part?, point: Vec2) -> Plan {
  match part {
    some(:rack(rack)) => plan.erase_rack(rack)
    some(:fork(fork)) => plan.erase_loop(plan.loop_from(fork)?.first else panic("it has a loop"))
    none => plan.erase_loop(
      painted_belt(plan, belts, point)?.first else plan.stop_near(point) else return plan
    )
  }

  plan
}

// The points are on the belts, racks and signs, and the floor beside them.
fn expect_taps_match_picture(plan: Plan, seed: Int, count: Int) {
  var eraser = Editor.new(plan), rng = random.new(seed)
  eraser.pick_up(:erase)
  (belts, signs) = (Belts.new(plan), Signs.new(plan))
  spots = plan.belts.flat_map(belt => belt.spots)
  parts = plan.racks.map(rack => plan.spot(rack)) + plan.belts.map(belt => belt.sign())
  for turn in 0..count {
    near = if rng.below(2) == 0 {
      spots[rng.below(spots.size)]
    } else {
      parts[rng.below(parts.size)]
    }

    point = near.at + direction(F32(rng.float() * tau)) * F32(rng.float() * 7.0)
    part = painted_part(plan, signs, point)
    wanted = erased_at(plan, belts, part, point)
    chalked = marks.of(eraser, point).filter(mark => mark.tone == :refused).map(mark => mark.at)
    if part is some(:rack(rack)) {
      expect chalked == [plan.spot(rack).at]
    } else {
      gone = plan.belts.filter(belt => not wanted.belts.any(kept => kept.first == belt.first))
      expect chalked == gone.flat_map(belt => belt.spots.map(spot => spot.at))
    }

    if part is some(found) { expect_other_tools_select(plan, point, found) }

    // A change takes much longer than the chalk.
    if turn % (count / 10) == 0 {
      var tapped = copy eraser
      tapped.tap(point)
      expect tapped.plan == wanted
    }
  }
}

fn expect_other_tools_select(plan: Plan, point: Vec2, part: Part) {
  for tool in [Tool.draw, :rack] {
    var editor = Editor.new(plan)
    editor.pick_up(tool)
    expect not editor.can_draw_from(point)
    editor.tap(point)
    expect editor.selection == part and editor.revision == 0
  }
}

test "on the menu's layouts, the tools and the chalk pick what's painted on top" {
  set_time_limit(2m)
  expect_taps_match_picture(layouts.lay_out(each(Layout.all), layouts.bare_ring()), 1, 2000)
}

test "whatever is drawn, the tools and the chalk pick what's painted on top" (
  edits: List<Edit>,
  seed: Int,
) {
  set_time_limit(2m)
  var plan = bridged_starter()
  for change in edits[..min(edits.size, 12)] {
    apply(edit plan, change) catch _ { continue }
  }

  expect_taps_match_picture(plan, seed, 100)
}

test "in a hall that's packed with overlapping things, the tools and the chalk pick what's painted on top" {
  set_time_limit(5m)
  var plan = crowded_plan(each(0..3))
  forks: List<Fork> = [:coin, :by_color([:red, :blue]), :by_size([:small, :medium, :large])]
  for k, source in plan.forks() { plan.set_fork(source.stop, forks[k % 3]) }

  // The order in which racks are closed has no say in which is on top.
  for rack in plan.racks[5..].reversed() { plan.set_closed(rack, true) }
  expect_taps_match_picture(plan, 1, 5000)
}

test "the eraser goes by the belts as they are now, after it has taken one and after Undo" {
  var editor = Editor.new(bridged_starter())
  editor.pick_up(:erase)
  (bridge, under) = (editor.plan.belts[6].first, editor.plan.belts[2].first)
  point = vec2(111.0, 35.0)
  editor.tap(point)
  expect editor.target_at(point).loop_in(editor.plan) == under
  editor.undo()
  expect editor.target_at(point).loop_in(editor.plan) == bridge
}
