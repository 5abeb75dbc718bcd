// A small picture of some belts, for the record book. sketch.css paints it.
import shading { Vec2 }
import ../plan/hall
import ../plan/plan { Belt, Plan }
import ../scene/knit

const margin = hall.rack_radius + 3.0

// A loop's thread has a stitch of this length for each color that turns on to it.
const stitch = 6

// The top left corner, and the size.
fn frame_of(plan: Plan) -> (Vec2, Vec2) {
  var low = hall.intake, high = hall.intake
  for spot in plan.belts.flat_map(belt => belt.spots) {
    (low, high) = (low.min(spot.at), high.max(spot.at))
  }

  (low - margin, high - low + 2.0 * margin)
}

pub view Sketch(plan: Plan) {
  (corner, size) = frame_of(plan)
  loops = (plan.belts.size - 1).with_noun("loop", "loops")
  closed = plan.closed.size.with_noun("closed rack", "closed racks")

  <svg
    class="sketch"
    viewBox="{corner.x} {corner.y} {size.x} {size.y}"
    role="img"
    aria-label={
      if plan.closed.is_empty() {
        "A ring with {loops}"
      } else {
        "A ring with {loops} and {closed}"
      }
    }
  >
    for belt in plan.belts key belt.first { <Line plan={plan} belt={belt}/> }
    for rack in plan.racks {
      <circle cx={plan.spot(rack).at.x} cy={plan.spot(rack).at.y} r={hall.rack_radius}/>
    }
    for rack in plan.closed { <Barrier at={plan.spot(rack).at}/> }
  </svg>
}

// At this size, stripes would be lost among the loops' stitches.
view Barrier(at: Vec2) {
  <rect
    class="barrier"
    x="-11"
    y="-2.7"
    width="22"
    height="5.4"
    transform="translate({at.x} {at.y}) rotate(-45)"
  />
}

view Line(plan: Plan, belt: Belt) {
  points = belt.course()
    .map(stop => plan.spot(stop).at)
    .map(at => "{at.x.to_fixed(1)},{at.y.to_fixed(1)}")
    .join(" ")

  <polyline class="belt" points={points}/>
  match belt.source?.fork {
    none => {}
    some(:coin) => <polyline class="by-coin" points={points}/>
    some(:by_stripe(_) | :by_size(_)) => <polyline class="by-pattern" points={points}/>
    some(:by_color(colors)) => for k, color in colors key k {
      (red, green, blue) = knit.channels(color)
      <polyline
        points={points}
        stroke="rgb({red} {green} {blue})"
        stroke-dasharray="{stitch} {stitch * (colors.size - 1)}"
        stroke-dashoffset={stitch * k}
      />
    }
  }
}
