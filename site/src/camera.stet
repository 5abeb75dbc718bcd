// The page's view of the hall, which the player can drag, pinch and scroll.
import shading { Vec2, vec2 }
import extra/gestures { Motion }
import ./viewpoint { Viewpoint }

pub var viewpoint = Viewpoint { window: window_size() }

fn window_size() -> Vec2 {
  (width, height) = Window.size()
  vec2(F32(width), F32(height))
}

task fit_window {
  loop {
    await Window.wait_for(["resize"])
    @viewpoint.window = window_size()
  }
}

pub fn move(motion: Motion) {
  (to, by) = (vec2(F32(motion.x), F32(motion.y)), vec2(F32(motion.dx), F32(motion.dy)))
  @viewpoint.drag(to - by, to, F32(motion.scale))
}

// A factor of 0.0 goes back to the first view.
pub fn zoom(factor: F64) {
  middle = @viewpoint.window / 2.0
  if factor == 0.0 {
    @viewpoint = Viewpoint { window: @viewpoint.window }
  } else {
    @viewpoint.drag(middle, middle, F32(factor))
  }
}

pub fn in_hall(event: PointerEvent) -> Vec2 { @viewpoint.in_hall(vec2(F32(event.x), F32(event.y))) }
