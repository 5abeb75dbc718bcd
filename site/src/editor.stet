// What the player's tools do to the plan. Points are in the hall's units.
import shading { Vec2 }
import extra/undo { History }
import ./picking { BeltChoice, Part, Target }
import ./plan/plan { Plan }
import ./rules/fork { Fork }
import ./rules/routes { StopId }
import ./scene/belts { Belts }

pub type Tool = draw | rack | erase

// `stroke` is empty unless a loop is being drawn. `revision` changes whenever the plan does.
pub type Editor {
  pub readonly plan: Plan,
  pub readonly revision: Int = 0,
  pub readonly tool: Tool = :draw,
  pub readonly stroke: List<Vec2> = [],
  pub readonly selection: Part? = none,
  pub readonly history: History<Plan> = History.new(max_steps: 100),
  belt_choice: BeltChoice = :nearest,
}
  // The stage refits the laundry when the revision changes, so no change can go by without that.
  claim every method { identical(@plan, old @plan) or @revision > old @revision }
  // Socks know their places by stops' numbers, so not even Undo lets one be given out twice.
  claim every method { @plan.next_stop >= old @plan.next_stop }
  // A fork changes only if the player sets it, undoes or redoes a step, or adopts another layout.
  claim every method except [set_fork, undo, redo, adopt] { @plan.keeps_forks_of(old @plan) }
  // Of the tools, only the eraser takes a loop away.
  claim every method except [set_fork, undo, redo, adopt] {
    old @tool == :erase or @plan.builds_on(old @plan)
  }
  // Or a rack.
  claim every method except [undo, redo, adopt] {
    old @tool == :erase or every rack in old @plan.racks { @plan.racks.has(rack) }
  }
  // A rack is closed or opened only by its switch, by Undo or Redo, or with another layout.
  claim every method except [set_closed, undo, redo, adopt] { @plan.keeps_closed_as(old @plan) }

pub fn Editor.new(take plan: Plan) -> Editor { Editor { plan } }

pub fn Editor.pick_up(edit self, tool: Tool) {
  (@tool, @stroke, @selection) = (tool, [], none)
  @update_belt_choice()
}

// The eraser takes the belt that's drawn on top. The other tools go by the nearest, and so don't
// wait for a picture, which is slow to make.
fn Editor.update_belt_choice(edit self) {
  @belt_choice = if @tool == :erase { :by_sight(Belts.new(@plan)) } else { :nearest }
}

// What the tool in hand would be used on.
pub fn Editor.target_at(self, point: Vec2) -> Target {
  picking.target_at(@plan, point, @belt_choice)
}

pub fn Editor.deselect(edit self) { @selection = none }

// ## Drawing a loop

pub fn Editor.can_draw_from(self, point: Vec2) -> Bool {
  @tool == :draw and @target_at(point) is :belt(_)
}

pub fn Editor.begin_stroke(edit self, point: Vec2) {
  if @can_draw_from(point) { (@stroke, @selection) = ([point], none) }
}

pub fn Editor.is_drawing(self) -> Bool { not @stroke.is_empty() }

pub fn Editor.extend_stroke(edit self, point: Vec2) {
  if @stroke.last() is some(last) and (point - last).length() >= 0.5 { @stroke.push(point) }
}

pub fn Editor.drop_stroke(edit self) { @stroke = [] }

// The new loop's fork is selected, since it needs a pattern.
pub fn Editor.finish_stroke(edit self) {
  stroke = replace(edit @stroke, [])
  var plan = @plan
  @selection = :fork(plan.add_loop(stroke))
  @adopt(plan)
}

// ## Other changes

// Returns whether it erased something.
pub fn Editor.tap(edit self, point: Vec2) -> ignorable Bool {
  target = @target_at(point)
  @selection = none
  match (@tool, target) {
    (:erase, _) => return @erase(target)
    (_, :part(part)) => @selection = part
    (:rack, _) => @add_rack(point)
    (:draw, _) => {}
  }

  false
}

// Returns false if that's the ring or the floor.
fn Editor.erase(edit self, target: Target) -> Bool {
  proved require @tool == :erase

  var plan = @plan
  if target is :part(:rack(stop)) {
    plan.erase_rack(stop)
  } else {
    plan.erase_loop(target.loop_in(@plan) else return false)
  }

  @adopt(plan)
  true
}

fn Editor.add_rack(edit self, point: Vec2) {
  var plan = @plan
  @selection = :rack(plan.add_rack(point))
  @adopt(plan)
}

pub fn Editor.set_fork(edit self, stop: StopId, fork: Fork) {
  claim if (old @plan).fork_at(stop) is not none { @plan.fork_at(stop) == fork }
  claim every other: StopId {
    other == stop or @plan.fork_at(other) == (old @plan).fork_at(other)
  }

  var plan = @plan
  plan.set_fork(stop, fork)
  @adopt(plan)
}

pub fn Editor.set_closed(edit self, rack: StopId, is_closed: Bool) {
  claim if @plan.racks.has(rack) { @plan.closed.has(rack) == is_closed }
  claim every other: StopId {
    other == rack or @plan.closed.has(other) == (old @plan.closed).has(other)
  }

  claim @plan.racks == old @plan.racks and identical(@plan.belts, old @plan.belts)

  var plan = @plan
  plan.set_closed(rack, is_closed)
  @adopt(plan)
}

pub fn Editor.adopt(edit self, take plan: Plan) {
  if plan == @plan { return }
  next_stop = @plan.next_stop
  @history.record(replace(edit @plan, plan))
  @note_change(next_stop)
}

pub fn Editor.undo(edit self) {
  next_stop = @plan.next_stop
  if @history.undo(edit @plan) { @note_change(next_stop) }
}

pub fn Editor.redo(edit self) {
  next_stop = @plan.next_stop
  if @history.redo(edit @plan) { @note_change(next_stop) }
}

// `next_stop` is that of the plan which has just been replaced.
fn Editor.note_change(edit self, next_stop: StopId) {
  @plan.retire_stops_below(next_stop)
  @revision += 1
  @update_belt_choice()
  still_exists = match @selection {
    some(:fork(stop)) => @plan.loop_from(stop) is not none
    some(:rack(stop)) => @plan.racks.has(stop)
    none => true
  }

  if not still_exists { @selection = none }
}
