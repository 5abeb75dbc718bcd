// The well, in which the whole load rides up a spiral belt. Seen from above, each turn is smaller
// and darker than the one over it.
import gpu
import graphics { RenderPass }
import math { tau }
import shading { Quad, Rgb, Rgba, Vec2, direction, exp, fract, ln, smoothstep, srgb, vec2 }
import ../plan/hall { belt_radius, spiral_radius, well_radius }
import ../rules/sock { Pattern, Sock }
import ./belts { rail_width, rubber, steel }
import ./knit { Cloth }
import ./lens { Lens, coverage, shadow_fall, with_shadow, zigzag }

const socks_per_turn: F32 = 2080.0
const shrinkage: F32 = 0.235
const rim_width: F32 = 1.7
const gloom: Rgb = srgb(0x0b0d22)
const drum: Rgb = srgb(0x44506b)

// `place` is the sock's index among the unpoured.
pub data Queued { place: F32, lane: F32, twist: Vec2, pattern: Pattern }

// The socks stay on the GPU, which works out where each one has got to.
pub type Well { socks: gpu.Buffer<Queued> }

pub fn Well.new(unpoured: [Sock]) -> Well { Well { socks: gpu.Buffer.of(queue(unpoured)) } }

// They're jumbled, since in order each sock would hide all but a sliver of the one before.
pub fn queue(unpoured: [Sock]) -> List<Queued> {
  socks = List.filled_by(unpoured.size, place => {
    Sock { number, pattern } = unpoured[place]
    Queued { place: F32(place), lane: knit.scatter(number).x, twist: knit.twist(number), pattern }
  })

  socks.sorted_by(sock => fract(sock.lane * 1000.0))
}

// `left` is how many socks are still unpoured. The queue is `slack` socks short of the lip, so that
// it can creep up smoothly between beats.
pub fn Well.draw(self, edit pass: RenderPass, lens: Lens, left: F32, slack: F32) {
  pass.draw_quads(
    gpu.Buffer.of([hall.well]),
    :alpha,
    center => Quad.square(center, well_radius + 3.0),
    (pixel, center) => shaft_at(pixel.position_2d() - center, lens),
  )

  // A sock that has been poured, or is too far down to see, gets an empty quad.
  pass.draw_quads(
    @socks,
    :alpha,
    sock => if sock.place < left and sock.look(left).scale > lens.pixel / 8.0 {
      sock.cloth(left + slack).quad()
    } else {
      Quad.square(hall.well, 0.0)
    },
    (pixel, sock) => sock.look(left).color_at(pixel, lens.pixel),
  )
}

// Its size and light, which are all that coloring it takes.
fn Queued.look(self, front: F32) -> Cloth {
  turns = (front - @place) / socks_per_turn
  Cloth {
    at: hall.well,
    toward_toe: @twist,
    pattern: @pattern,
    scale: exp(-shrinkage * turns),
    light: daylight(turns)
      * (1.0 - smoothstep(0.0, 0.5, turns) * 0.55 * smoothstep(0.2, -1.0, @lane)),
  }
}

// `front` is the place that has reached the lip.
pub fn Queued.cloth(self, front: F32) -> Cloth {
  look = @look(front)
  outward = direction(-tau * (0.25 + (front - @place) / socks_per_turn))
  Cloth {
    ..look,
    at: hall.well + outward * (look.scale * (spiral_radius - @lane * belts.lane_radius)),
    toward_toe: outward.perpendicular().rotate(@twist),
  }
}

fn daylight(turns: F32) -> F32 { exp(-0.2 * max(turns, 0.0)) }

fn shaft_at(offset: Vec2, lens: Lens) -> Rgba {
  radius = max(offset.length(), 0.01)
  angle = offset.y.atan2(offset.x) / tau
  inside = spiral_at(radius, angle, lens)
    * (0.3 + 0.7 * smoothstep(0.0, 3.0, well_radius - rim_width - radius))
  color =
    inside.mix(rim_at(offset, angle, lens), coverage(well_radius - rim_width - radius, lens.pixel))
  shadow = 0.5 * smoothstep(1.5, -0.5, (offset - shadow_fall).length() - well_radius)
  with_shadow(color, coverage(radius - well_radius, lens.pixel), shadow)
}

// The spiral belt, and above its first turn the wall, which is pierced like a washing machine's
// drum.
fn spiral_at(radius: F32, angle: F32, lens: Lens) -> Rgb {
  depth = ln(spiral_radius / radius) / shrinkage
  around = fract(-0.25 - angle)
  turns = around + (depth - around).round()
  if turns < 0.0 {
    to_hole = vec2(zigzag(angle * 96.0), zigzag(depth * 3.6)).length() - 0.2
    return drum.mix(gloom, coverage(to_hole * 1.6, lens.pixel))
  }

  scale = exp(-shrinkage * turns)
  across = (radius / scale - spiral_radius).abs() - belt_radius
  belt = (steel * 0.8).mix(rubber, coverage(across, lens.pixel / scale)) * daylight(turns)
  gloom.mix(belt, coverage(across - rail_width * 0.7, lens.pixel / scale))
}

fn rim_at(offset: Vec2, angle: F32, lens: Lens) -> Rgb {
  across = (offset.length() - well_radius) / rim_width * 2.0 + 1.0
  facing_light = -offset.normalize_or_zero().dot(shadow_fall) * across
  to_rivet =
    vec2(zigzag(angle * 36.0) * tau * well_radius / 36.0, across * rim_width / 2.0).length() - 0.3
  steel * (0.72 + 0.4 * facing_light - 0.15 * across * across)
    * (1.0 - 0.5 * coverage(to_rivet, lens.pixel))
}
