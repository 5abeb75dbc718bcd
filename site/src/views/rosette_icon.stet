// A prize rosette, with a button for its middle. rosette_icon.css dyes it.
import math { tau }
import shading { direction }
import ../trials/rosette { Rosette }

const pleats = 16

// With no rosette, there's a chalk outline where one would be pinned.
pub view RosetteIcon(rosette: Rosette?) {
  frill = List.filled_by(2 * pleats, k => {
    point = direction(F32(k) * tau / F32(2 * pleats)) * if k % 2 == 0 { 14.0 } else { 11.5 }
    "{point.x.to_fixed(1)},{point.y.to_fixed(1)}"
  })

  <svg
    class="rosette rosette-{rosette?.name else "none"}"
    viewBox="-15 -15 30 40"
    aria-hidden="true"
  >
    <path class="tails" d="M-8 6l-4 16l5 -2l3 4l4 -14l4 14l3 -4l5 2l-4 -16z"/>
    <polygon points={frill.join(" ")}/>
    <circle r="7.5"/>
    <path class="thread" d="M-2 -2l4 4m0 -4l-4 4"/>
  </svg>
}
