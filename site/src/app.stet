// The page. It runs the laundry, and draws it on each frame.
import browser
import gpu
import graphics
import shading { vec2 }
import ./scene/scene { Scene }
import ./viewpoint { Viewpoint }
import ./world { World }

var is_paused = Window.matches_media("(prefers-reduced-motion: reduce)")
var screen: HTMLCanvasElement? = none
var has_gpu: Bool? = none

// A browser may take its GPU away, as after a long sleep, and then have none for a while.
task find_gpu {
  loop {
    @has_gpu = await gpu.start()
    if @has_gpu == true {
      await gpu.lost()
      @has_gpu = none
    }

    await sleep(2s)
  }
}

task play {
  run while @has_gpu == true and @screen is some(canvas)

  var world = World.opening()
  var scene = Scene.new(world)
  var last_frame = await Window.next_frame()
  loop {
    now = await Window.next_frame()

    // A hidden tab gets no frames, so the gap is limited.
    if not @is_paused { world.run(min(now - last_frame, 250.0) / 1000.0) }
    last_frame = now
    graphics.resize_to_display(canvas)
    view = Viewpoint { window: vec2(F32(canvas.client_width), F32(canvas.client_height)) }
    scene.draw(canvas, world, view.camera(), F32(now / 1000.0))
  }
}

view Page() {
  <main>
    <canvas
      role="img"
      aria-label="Socks riding the belts of a laundry"
      on.mount={@screen = element}
    ></canvas>
    if @has_gpu == false { <p>"This page needs WebGPU."</p> }
  </main>
}
