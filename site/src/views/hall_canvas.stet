// The canvas, which passes the pointer on to the camera.
import browser
import extra/gestures
import ../camera
import ../stage

pub view HallCanvas() {
  var pointers = gestures.Pointers.new()

  <canvas
    role="img"
    aria-label="Socks riding the belts of a laundry"
    on.mount={stage.show_on(element)}
    on.pointerdown={@pointers.press(event)}
    on.pointermove={if @pointers.move(event) is some(motion) { camera.move(motion) }}
    on.pointerup={@pointers.lift(event)}
    on.pointercancel={@pointers.cancel(event)}
    on.wheel.prevent={camera.move(gestures.wheel(event, always_zooms: true))}
  ></canvas>
}
