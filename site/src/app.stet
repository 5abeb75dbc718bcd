// The page: the hall on a canvas, with its bars laid over it.
import browser
import ./stage
import ./views/tally { Tally }
import ./views/toolbar { Toolbar }

view Page() {
  <main class="light">
    <canvas
      role="img"
      aria-label="Socks riding the belts of a laundry"
      on.mount={stage.show_on(element)}
    ></canvas>
    <Tally report={stage.report}/>
    if stage.has_gpu == false { <p class="notice">"This page needs WebGPU."</p> }
    <Toolbar/>
  </main>
}
