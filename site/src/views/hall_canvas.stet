// The canvas, which passes the pointer on to the workbench.
import browser
import extra/gestures
import ../bench
import ../camera
import ../commands
import ../stage

pub view HallCanvas() {
  // A browser follows a finger's tap with a click on whatever is there by then, which may be a
  // button on the card that the tap opened. Preventing `touchend` stops that.
  <canvas
    role="img"
    aria-label="Socks riding the belts of a laundry"
    tabindex="0"
    class.over-something={bench.is_over_something}
    on.keydown={commands.steer(event)}
    on.mount={stage.show_on(element)}
    on.pointerdown={bench.press(event)}
    on.pointermove={bench.move(event)}
    on.pointerup={bench.lift(event)}
    on.pointercancel={bench.cancel(event)}
    on.pointerleave={bench.leave()}
    on.touchend.prevent={}
    on.wheel.prevent={camera.move(gestures.wheel(event, always_zooms: true))}
  ></canvas>
}
