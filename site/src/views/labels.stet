// The labels that stand on the floor by the well, the quilt and the basket, and on the racks after
// a trial.
import shading { Vec2, vec2 }
import ../bench
import ../camera
import ../plan/hall
import ../report { Report }
import ../stage
import ../trials/judge
import ../viewpoint { Viewpoint }

// This is a little to the left, to keep clear of the zoom buttons.
const below_basket: Vec2 = hall.basket + vec2(-7.0, hall.basket_radius + 2.5)

// A card can reach the top of the well, but on a phone the toolbar can reach its foot.
live by_well = hall.well
  + if camera.viewpoint.window.x > 1200.0 {
    vec2(0.0, hall.well_radius - 2.0)
  } else {
    vec2(-8.0, -hall.well_radius - 3.0)
  }

// How far down the page the strays' label is when the whole hall is shown.
pub live strays_depth = Viewpoint { window: camera.viewpoint.window }.on_page(below_basket).y

pub view Labels(report: Report) {
  <Label at={@by_well}>
    <strong>{report.unpoured.with_commas()}</strong>" still to pour"
  </Label>
  <Label at={hall.quilt + vec2(0.0, hall.quilt_radius + 0.5)}>
    <strong>{report.pairs.with_commas()}</strong>" pairs for the quilt"
  </Label>
  <Label at={below_basket}>
    <strong>{report.strays.with_commas()}</strong>
    if report.strays == 1 { " stray" } else { " strays" }
    <button class="small" disabled={report.strays == 0} on.click={stage.order(:tip_strays_back)}>
      "Tip back"
    </button>
  </Label>
  if judge.state is :finished(verdict) and verdict.shape == bench.shape {
    for k, rack in verdict.outcome.racks key k {
      <Label at={rack.at} class="takings">
        <strong>{rack.pairs.with_commas()}</strong>
        <span class="sr-only">" pairs in the trial"</span>
      </Label>
    }
  }
}

view Label(at: Vec2, children: view(), ...p) {
  on_page = camera.viewpoint.on_page(at)

  <p class="label" style.left="{on_page.x.round_to(1)}px" style.top="{on_page.y.round_to(1)}px" ...>
    children()
  </p>
}
