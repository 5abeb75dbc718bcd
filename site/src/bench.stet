// The player's workbench: the editor, and the pointer and keys that work it.
import shading { Vec2, vec2 }
import extra/gestures
import widgets/toasts
import ./camera
import ./double_tap { Tap }
import ./editor { Editor, Tool }
import ./marks
import ./picking
import ./plan/blueprint { Blueprint, Shape }
import ./plan/layouts { Layout }
import ./plan/plan { Plan, Refusal }
import ./rules/fork { Fork }
import ./rules/routes { StopId }
import ./saving
import ./stage

const right_button = 2

pub var editor = Editor.new(saving.found.opening_plan())

// The editor changes at each move of a stroke, and its plan only when that's finished.
pub live plan = @editor.plan
pub live shape = Shape.of(@plan)

var pointers = gestures.Pointers.new()
var double_taps = double_tap.Guard.new()

// What the tools point with. A mouse's place is on the page, since the hall can move under it. The
// keyboard's crosshair stays in the middle of the window.
type Aim = nothing | mouse(Vec2) | crosshair

var aim = Aim.nothing

live hovering: Vec2? = match @aim {
  :nothing => none
  :mouse(at) => camera.viewpoint.in_hall(at)
  :crosshair => camera.under_crosshair()
}

pub live has_crosshair = @aim == :crosshair
pub live chalk = marks.of(@editor, @hovering)

// The cursor doesn't care which belt it's over.
pub live is_over_something =
  @hovering is some(point) and picking.target_at(@plan, point, :nearest) != :floor

pub fn pick_up(tool: Tool) { @editor.pick_up(tool) }

pub fn deselect() { @editor.deselect() }

pub fn set_fork(stop: StopId, fork: Fork) { @editor.set_fork(stop, fork) }

pub fn set_closed(rack: StopId, is_closed: Bool) { @editor.set_closed(rack, is_closed) }

pub fn lay_out(layout: Layout) { @editor.adopt(layouts.lay_out(layout, @editor.plan)) }

// Lays out belts from the record book, unless they're here already.
pub fn bring_back(saved: Plan) {
  if Shape.of(saved) == @shape { return }
  built = Blueprint.of(saved).build(@plan) catch _ { panic("the book has only sound belts") }
  @editor.adopt(built)
}

pub fn undo() { @editor.undo() }

pub fn redo() { @editor.redo() }

// A drag draws a loop if it begins on a belt, and otherwise moves the camera. So does a second
// finger.
pub fn press(event: PointerEvent) {
  camera.follow(none)
  put_crosshair_away()

  // The browser's menu may swallow the right button's release, so that drag might never end.
  if event.button != right_button { @pointers.press(event) }
  @editor.drop_stroke()
  if @pointers.count() == 1 and event.button == 0 { @editor.begin_stroke(camera.in_hall(event)) }
}

pub fn move(event: PointerEvent) {
  // A nudge of the mouse mustn't spoil a loop that the keys are drawing.
  if @has_crosshair and @editor.is_drawing() { return }
  motion = @pointers.move(event)
  if @editor.is_drawing() {
    @editor.extend_stroke(camera.in_hall(event))
  } else if motion is some(moved) {
    camera.move(moved)
  }

  @aim = if event.touch { :nothing } else { :mouse(vec2(F32(event.x), F32(event.y))) }
}

pub fn lift(event: PointerEvent) {
  is_tap = @pointers.lift(event) and event.button == 0
  if not is_tap { return finish_stroke() }
  @editor.drop_stroke()
  tap = Tap { on_page: vec2(F32(event.x), F32(event.y)), time_stamp: event.time_stamp }
  if @double_taps.holds_back(tap) { return }
  has_erased = tap_at(camera.in_hall(event))
  if has_erased { @double_taps.note_erasure(tap) }
}

fn finish_stroke() {
  if not @editor.is_drawing() { return }
  @editor.finish_stroke() catch refusal { explain(refusal) }
}

// Returns whether it erased something. A tap on a belt draws nothing, so it follows the sock that's
// there.
fn tap_at(point: Vec2) -> ignorable Bool {
  if @editor.can_draw_from(point) {
    follow_sock_near(point)
    return false
  }

  @editor.tap(point) catch refusal {
    explain(refusal)
    false
  }
}

fn explain(refusal: Refusal) { toasts.show(refusal.message, duration: 3s) }

pub fn follow_sock_near(point: Vec2) {
  @editor.deselect()
  stage.order(:follow_sock_near(point))
}

pub fn cancel(event: PointerEvent) {
  @pointers.cancel(event)
  @editor.drop_stroke()
}

pub fn leave() {
  if @aim is :mouse(_) { @aim = :nothing }
}

// ## The keyboard

// It waits while a pointer is down, which may be drawing a loop of its own.
pub fn show_crosshair() {
  if @pointers.count() == 0 { @aim = :crosshair }
}

pub fn put_crosshair_away() {
  if not @has_crosshair { return }
  @aim = :nothing
  @editor.drop_stroke()
}

// Call this when a key has moved the hall.
pub fn track_crosshair() {
  show_crosshair()
  if @has_crosshair { @editor.extend_stroke(camera.under_crosshair()) }
}

// Begins or ends a loop, or else taps. A loop that has gone nowhere is a tap too.
pub fn press_crosshair() {
  proved require @has_crosshair

  track_crosshair()
  camera.follow(none)
  point = camera.under_crosshair()
  if not @editor.is_drawing() and @editor.can_draw_from(point) {
    @editor.begin_stroke(point)
  } else if @editor.stroke.size > 1 {
    finish_stroke()
  } else {
    @editor.drop_stroke()
    tap_at(point)
  }
}
