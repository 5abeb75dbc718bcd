// The canvas, which passes the pointer and the keys on to the workbench.
import browser
import extra/gestures
import ../bench
import ../camera
import ../commands
import ../stage

pub view HallCanvas() {
  // A browser follows a finger's tap with a click on whatever is there by then, which may be a
  // button on the card that the tap opened. Preventing `touchend` stops that.
  <canvas
    role="img"
    aria-label="Socks riding the belts of a laundry"
    tabindex="0"
    class.over-something={bench.is_over_something}
    on.keydown={commands.steer(event)}
    on.keyup={if event.key == "Tab" { bench.show_crosshair() }}
    on.blur={bench.put_crosshair_away()}
    on.mount={stage.show_on(element)}
    on.pointerdown={bench.press(event)}
    on.pointermove={bench.move(event)}
    on.pointerup={bench.lift(event)}
    on.pointercancel={bench.cancel(event)}
    on.pointerleave={bench.leave()}
    on.touchend.prevent={}
    on.wheel.prevent={camera.move(gestures.wheel(event, always_zooms: true))}
  ></canvas>
  if bench.has_crosshair {
    <div class="crosshair">
      <p>
        if bench.editor.is_drawing() {
          "Enter on a belt ends the loop"
        } else {
          "Arrows move, and Enter uses the tool"
        }
      </p>
    </div>
  }
}
