// The quilt in its wooden frame, and the pairs that roll across the hall to it.
import gpu
import graphics { RenderPass }
import math { pi }
import shading {
  Quad, Rgb, Rgba, Vec2, black, floor, noise, random, saturate, smoothstep, srgb, vec2,
}
import ../plan/hall { cloth_radius, quilt_radius }
import ../quilt { Patch, Quilt, Roll, rings, side }
import ../rules/sock { Pattern }
import ./knit { cream }
import ./lens { Lens, coverage, distance_to_box, shadow_fall, with_shadow, zigzag }

const oak: Rgb = srgb(0xb27a44)
const linen: Rgb = srgb(0xf4ecdc)

// The GPU's copy of the patches, as they were when `sewn` had been.
pub type Patchwork { patches: gpu.Buffer<Patch>, sewn: Int }

pub fn Patchwork.new(quilt: Quilt) -> Patchwork {
  Patchwork { patches: gpu.Buffer.of(quilt.patches), sewn: quilt.sewn }
}

pub fn Patchwork.draw(edit self, edit pass: RenderPass, lens: Lens, quilt: Quilt) {
  if @sewn != quilt.sewn { self = Patchwork.new(quilt) }
  width = quilt.patch_width()
  pass.draw_quads(
    gpu.Buffer.of([hall.quilt]),
    :alpha,
    center => Quad.square(center, quilt_radius + 3.0),
    (pixel, center) => {
      offset = pixel.position_2d() - center
      in_squares = offset / width + vec2(F32(rings) + 0.5, F32(rings) + 0.5)
      (column, row) =
        (in_squares.x.to_int_clamped(0, side - 1), in_squares.y.to_int_clamped(0, side - 1))
      patch = try @patches.items().get(row * side + column)
      point = (in_squares - in_squares.map(floor)) * 2.0 - vec2(1.0, 1.0)
      framed(patch_at(patch, point, lens.pixel * 2.0 / width), offset, lens)
    },
  )
}

// `point` runs from -1.0 to 1.0 across the patch, and `pixel` is in the same units.
fn patch_at(patch: Patch, point: Vec2, pixel: F32) -> Rgb {
  color = knit.yarn(patch.pattern.color)
  detail = smoothstep(0.5, 0.16, pixel)
  edge = point.max_abs_component()
  if not patch.is_sewn {
    return linen.mix(color, 0.17 + 0.2 * detail * coverage(0.93 - edge, pixel))
  }

  // The twins lie head to toe, one turned half way round from the other.
  (first, second) = (point * 1.55 + vec2(0.32, -0.36), point * -1.55 + vec2(0.32, -0.36))
  nearer = if knit.outline(first) < knit.outline(second) { first } else { second }
  sock = knit.paint(patch.pattern, nearer, pixel * 1.55)
  to_stitch =
    max((edge - 0.93).abs() - 0.014, zigzag(min(point.x.abs(), point.y.abs()) * 5.0) / 5.0 - 0.06)
  backing = (color * 0.62).mix(cream, coverage(to_stitch, pixel) * smoothstep(0.09, 0.03, pixel))
  close_up = backing.mix(sock.rgb(), sock.a) * (1.08 - 0.5 * edge.powi(14))
  from_afar = knit.fabric(color, patch.pattern.stripe, point, 1.0) * 0.86
  from_afar.mix(close_up, detail)
}

fn framed(cloth: Rgb, offset: Vec2, lens: Lens) -> Rgba {
  (across, along) = (offset.max_abs_component(), min(offset.x.abs(), offset.y.abs()))
  grain = 0.8 + 0.35 * noise(vec2(across * 4.0, along * 0.15 + offset.x * 0.03))
  bevel = 0.7 + 0.3 * smoothstep(0.0, 0.4, min(quilt_radius - across, across - cloth_radius))
  under_frame =
    smoothstep(0.2, -0.9, (offset - shadow_fall * 0.6).max_abs_component() - cloth_radius)
  color = (oak * (grain * bevel)).mix(
    cloth * (0.55 + 0.45 * under_frame),
    coverage(across - cloth_radius, lens.pixel),
  )
  outline = vec2(quilt_radius, quilt_radius)
  shadow = 0.5 * smoothstep(1.5, -0.6, distance_to_box(offset - shadow_fall * 1.4, outline, 0.8))
  with_shadow(color, coverage(distance_to_box(offset, outline, 0.8), lens.pixel), shadow)
}

// ## Rolling pairs

// A pair that's rolled into a ball. `lift` is how high it has bounced, and `spin` how far it has
// turned.
pub data Ball { at: Vec2, heading: Vec2, radius: F32, lift: F32, spin: F32, pattern: Pattern }

pub fn ball_of(roll: Roll, quilt: Quilt, beats: F32) -> Ball {
  t = saturate((beats - F32(roll.start)) / F32(roll.end - roll.start))
  journey = quilt.place_of(roll.square) - roll.from
  progress = t * (1.4 - 0.4 * t)
  swerve = journey.perpendicular() * ((random(roll.square) - 0.5) * 0.3)
  full_size = knit.half_length(roll.pattern.size) * 0.55 + 0.6
  Ball {
    at: roll.from + journey * progress + swerve * (progress * pi).sin(),
    heading: (journey + swerve * (pi * (progress * pi).cos())).normalize_or_zero(),
    radius: shading.mix(quilt.patch_width() / 2.0, full_size, smoothstep(1.0, 0.88, t))
      * smoothstep(-0.03, 0.04, t),
    lift: (t.pow(1.25) * F32(roll.end - roll.start) * 0.3).sin().abs() * 3.2 * (1.0 - t).powi(2),
    spin: journey.length() * progress * 0.3,
    pattern: roll.pattern,
  }
}

pub fn draw_rolls(edit pass: RenderPass, lens: Lens, quilt: Quilt) {
  balls = gpu.Buffer.of(quilt.rolls.map(roll => ball_of(roll, quilt, lens.beats)))
  pass.draw_quads(
    balls,
    :alpha,
    ball => Quad.square(ball.at + shadow_fall * (0.7 + ball.lift * 0.5), ball.radius * 1.4),
    (pixel, _) => black.with_alpha(
      0.5 * smoothstep(0.5, 0.15, (pixel.uv - vec2(0.5, 0.5)).length())
    ),
  )
  pass.draw_quads(
    balls,
    :alpha,
    ball => Quad.square(
      ball.at - vec2(0.0, ball.lift * 0.6),
      ball.radius * 1.1 * (1.0 + ball.lift * 0.07),
    ),
    (pixel, ball) => ball.color_at((pixel.uv - vec2(0.5, 0.5)) * 2.2, lens.pixel / ball.radius),
  )
}

// `point` is in radii from the ball's middle.
fn Ball.color_at(self, point: Vec2, pixel: F32) -> Rgba {
  height = max(1.0 - point.length_squared(), 0.0).sqrt()
  (ahead, aside) = (point.dot(@heading), point.cross(@heading))
  color = knit.yarn(@pattern.color)
  around = ahead.atan2(height) - @spin
  knitted = knit.fabric(color, @pattern.stripe, vec2(around * 0.6, aside * 0.8), pixel * 0.8)

  // One cuff is folded over the bundle to hold it.
  cuff = color.mix(cream, 0.3) * (0.8 + 0.6 * zigzag(around * 3.0))
  light = 0.35 + 0.75 * saturate(height * 0.85 - point.dot(shadow_fall) * 0.55 + 0.1)
  (knitted.mix(cuff, coverage(0.55 - aside, pixel)) * light).with_alpha(
    coverage(point.length() - 1.0, pixel)
  )
}
