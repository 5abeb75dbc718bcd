// The player's workbench: the editor, and the pointer that works it.
import shading { Vec2, vec2 }
import extra/gestures
import widgets/toasts
import ./camera
import ./editor { Editor, Tool }
import ./marks
import ./plan/layouts { Layout }
import ./rules/fork { Fork }
import ./rules/routes { StopId }
import ./stage

pub var editor = Editor.new(layouts.starter())
var pointers = gestures.Pointers.new()

// This is on the page, since the hall can move under a mouse that's still.
var mouse: Vec2? = none
live hovering = @mouse.map(at => camera.viewpoint.in_hall(at))

pub live chalk = marks.of(@editor, @hovering)
pub live is_over_something = @hovering is some(point) and @editor.plan.stop_near(point) is not none

pub fn pick_up(tool: Tool) { @editor.pick_up(tool) }

pub fn deselect() { @editor.deselect() }

pub fn set_fork(stop: StopId, fork: Fork) { @editor.set_fork(stop, fork) }

pub fn lay_out(layout: Layout) { @editor.adopt(layouts.lay_out(layout, @editor.plan)) }

pub fn undo() { @editor.undo() }

pub fn redo() { @editor.redo() }

// A drag draws a loop if it begins on a belt, and otherwise moves the camera. So does a second
// finger.
pub fn press(event: PointerEvent) {
  camera.follow(none)
  @pointers.press(event)
  @editor.drop_stroke()
  if @pointers.count() == 1 and event.button == 0 { @editor.begin_stroke(camera.in_hall(event)) }
}

pub fn move(event: PointerEvent) {
  motion = @pointers.move(event)
  if @editor.is_drawing() {
    @editor.extend_stroke(camera.in_hall(event))
  } else if motion is some(moved) {
    camera.move(moved)
  }

  @mouse = if event.touch { none } else { vec2(F32(event.x), F32(event.y)) }
}

pub fn lift(event: PointerEvent) {
  is_tap = @pointers.lift(event) and event.button == 0
  _ = {
    if is_tap {
      tap(camera.in_hall(event))
    } else if @editor.is_drawing() {
      @editor.finish_stroke()
    }
  } catch refusal {
    toasts.show(refusal.message, duration: 3s)
  }
}

// A tap on a belt draws nothing, so it follows the sock that's there.
fn tap(point: Vec2) {
  @editor.drop_stroke()
  if @editor.can_draw_from(point) { follow_sock_near(point) } else { @editor.tap(point) }
}

pub fn follow_sock_near(point: Vec2) {
  @editor.deselect()
  stage.order(:follow_sock_near(point))
}

pub fn cancel(event: PointerEvent) {
  @pointers.cancel(event)
  @editor.drop_stroke()
}

pub fn leave() { @mouse = none }
