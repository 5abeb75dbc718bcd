// What's under the pointer. The tools, their chalk and the cursor all ask here, so they agree.
import shading { Vec2 }
import ./plan/plan { Plan }
import ./rules/routes { StopId }
import ./scene/belts { Belts }
import ./scene/racks
import ./scene/signs

// What can be selected. A fork goes by the stop that its loop leaves from.
pub type Part = fork(StopId) | rack(StopId)

// A belt goes by one of its stops. That's the nearest stop, unless the belt was picked by sight.
pub type Target = part(Part) | belt(StopId) | floor

// How to choose between belts that are both within reach. To go by sight takes a picture of them.
pub type BeltChoice = nearest | by_sight(Belts)

// Racks are drawn over signs, and both over the belts.
pub fn target_at(plan: Plan, point: Vec2, choice: BeltChoice) -> Target {
  if racks.rack_at(plan, point) is some(rack) { return :part(:rack(rack)) }
  if signs.sign_at(plan, point) is some(fork) { return :part(:fork(fork)) }
  if choice is :by_sight(picture) and picture.belt_at(point) is some(top) { return :belt(top) }
  :belt(plan.stop_near(point) else return :floor)
}

// A stop on the loop that this is, or that its sign stands for. The ring isn't a loop.
pub fn Target.loop_in(self, plan: Plan) -> StopId? {
  match self {
    :part(:fork(stop)) => plan.loop_from(stop)?.first
    :belt(stop) if plan.belt_of(stop).source is not none => stop
    else => none
  }
}
