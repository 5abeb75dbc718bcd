// The page's view of the hall, which the player can drag, pinch and scroll.
import shading { Vec2, vec2 }
import extra/gestures { Motion }
import ./rules/sock { Sock }
import ./viewpoint { Viewpoint }

pub var viewpoint = Viewpoint { window: window_size() }
pub var followed: Sock? = none

// The camera zooms in on a sock for this many more seconds, and then leaves the zoom to the
// player.
var zooming_in: F32 = 0.0

const following_zoom: F32 = 3.2

fn window_size() -> Vec2 {
  (width, height) = Window.size()
  vec2(F32(width), F32(height))
}

task fit_window {
  loop {
    await Window.wait_for(["resize"])
    @viewpoint.window = window_size()
  }
}

pub fn move(motion: Motion) {
  (to, by) = (vec2(F32(motion.x), F32(motion.y)), vec2(F32(motion.dx), F32(motion.dy)))
  @viewpoint.drag(to - by, to, F32(motion.scale))
}

// A factor of 0.0 goes back to the first view.
pub fn zoom(factor: F64) {
  middle = @viewpoint.window / 2.0
  if factor == 0.0 { go_home() } else { @viewpoint.drag(middle, middle, F32(factor)) }
}

pub fn go_home() {
  (@viewpoint, @followed) = (Viewpoint { window: @viewpoint.window }, none)
}

pub fn follow(sock: Sock?) { (@followed, @zooming_in) = (sock, 1.5) }

// Call this on each frame while a sock is followed.
pub fn glide_toward(point: Vec2, seconds: F32) {
  ease = min(seconds * 4.0, 1.0)
  @viewpoint.center = @viewpoint.center.mix(point, ease)
  if @zooming_in > 0.0 {
    @viewpoint.zoom += max(following_zoom - @viewpoint.zoom, 0.0) * ease
  }

  @zooming_in -= seconds
}

pub fn in_hall(event: PointerEvent) -> Vec2 { @viewpoint.in_hall(vec2(F32(event.x), F32(event.y))) }

pub fn under_crosshair() -> Vec2 { @viewpoint.in_hall(@viewpoint.window / 2.0) }
