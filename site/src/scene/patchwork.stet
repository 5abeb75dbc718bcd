// The quilt in its wooden frame.
import gpu
import graphics { RenderPass }
import shading { Quad, Rgb, Rgba, Vec2, floor, noise, smoothstep, srgb, vec2 }
import ../plan/hall { cloth_radius, quilt_radius }
import ../quilt { Patch, Quilt, rings, side }
import ./knit { cream }
import ./lens { Lens, coverage, distance_to_box, shadow_fall, with_shadow, zigzag }

const oak: Rgb = srgb(0xb27a44)
const linen: Rgb = srgb(0xf4ecdc)

// The GPU's copy of the patches, as they were when `sewn` had been.
pub type Patchwork { patches: gpu.Buffer<Patch>, sewn: Int }

pub fn Patchwork.new(quilt: Quilt) -> Patchwork {
  Patchwork { patches: gpu.Buffer.of(quilt.patches), sewn: quilt.sewn }
}

pub fn Patchwork.draw(edit self, edit pass: RenderPass, lens: Lens, quilt: Quilt) {
  if @sewn != quilt.sewn { self = Patchwork.new(quilt) }
  width = quilt.patch_width()
  pass.draw_quads(
    gpu.Buffer.of([hall.quilt]),
    :alpha,
    center => Quad.square(center, quilt_radius + 3.0),
    (pixel, center) => {
      offset = pixel.position_2d() - center
      in_squares = offset / width + vec2(F32(rings) + 0.5, F32(rings) + 0.5)
      (column, row) =
        (in_squares.x.to_int_clamped(0, side - 1), in_squares.y.to_int_clamped(0, side - 1))
      patch = try @patches.items().get(row * side + column)
      point = (in_squares - in_squares.map(floor)) * 2.0 - vec2(1.0, 1.0)
      framed(patch_at(patch, point, lens.pixel * 2.0 / width), offset, lens)
    },
  )
}

// `point` runs from -1.0 to 1.0 across the patch, and `pixel` is in the same units.
fn patch_at(patch: Patch, point: Vec2, pixel: F32) -> Rgb {
  color = knit.yarn(patch.pattern.color)
  detail = smoothstep(0.5, 0.16, pixel)
  edge = point.max_abs_component()
  if not patch.is_sewn {
    return linen.mix(color, 0.17 + 0.2 * detail * coverage(0.93 - edge, pixel))
  }

  // The twins lie side by side, with one's toe over the other's heel.
  left = knit.paint(patch.pattern, point * 1.4 + vec2(0.5, -0.12), pixel * 1.4)
  right = knit.paint(patch.pattern, point * 1.4 + vec2(-0.38, 0.14), pixel * 1.4)
  to_stitch =
    max((edge - 0.93).abs() - 0.014, zigzag(min(point.x.abs(), point.y.abs()) * 5.0) / 5.0 - 0.06)
  backing = (color * 0.36).mix(cream, coverage(to_stitch, pixel) * smoothstep(0.09, 0.03, pixel))
  close_up =
    backing.mix(right.rgb(), right.a).mix(left.rgb(), left.a) * (1.15 - 0.5 * edge.powi(14))
  from_afar = knit.fabric(color, patch.pattern.stripe, point, 1.0) * 0.8
  from_afar.mix(close_up, detail)
}

fn framed(cloth: Rgb, offset: Vec2, lens: Lens) -> Rgba {
  (across, along) = (offset.max_abs_component(), min(offset.x.abs(), offset.y.abs()))
  grain = 0.8 + 0.35 * noise(vec2(across * 4.0, along * 0.15 + offset.x * 0.03))
  bevel = 0.7 + 0.3 * smoothstep(0.0, 0.4, min(quilt_radius - across, across - cloth_radius))
  under_frame =
    smoothstep(0.2, -0.9, (offset - shadow_fall * 0.6).max_abs_component() - cloth_radius)
  color = (oak * (grain * bevel)).mix(
    cloth * (0.55 + 0.45 * under_frame),
    coverage(across - cloth_radius, lens.pixel),
  )
  outline = vec2(quilt_radius, quilt_radius)
  shadow = 0.5 * smoothstep(1.5, -0.6, distance_to_box(offset - shadow_fall * 1.4, outline, 0.8))
  with_shadow(color, coverage(distance_to_box(offset, outline, 0.8), lens.pixel), shadow)
}
