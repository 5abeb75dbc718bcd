// Draws the marks that the tools make, over everything else.
import gpu
import graphics { RenderPass }
import shading { Quad, Rgb, Rgba, Vec2, srgb, white }
import ../marks { Mark, Tone }
import ./lens { Lens, coverage }

table color_of(tone: Tone) -> Rgb {
  :neutral => srgb(0x3f7fdc)
  :ready   => srgb(0x17a864)
  :refused => srgb(0xe8333f)
  :white   => white
  :dark    => srgb(0x1d2635)
}

pub fn draw(edit pass: RenderPass, lens: Lens, marks: [Mark]) {
  pass.draw_quads(
    gpu.Buffer.of(marks),
    :alpha,
    mark => Quad.square(mark.at, mark.radius + lens.pixel * 5.0),
    (pixel, mark) => color_at(mark, pixel.position_2d() - mark.at, lens),
  )
}

// A ring keeps its thickness at any zoom, and has white edges so that it shows over the socks.
fn color_at(mark: Mark, offset: Vec2, lens: Lens) -> Rgba {
  edge = offset.length() - mark.radius
  if not mark.is_ring {
    return color_of(mark.tone).with_alpha(coverage(edge, lens.pixel))
  }

  pixels = edge.abs() / lens.pixel
  white.mix(color_of(mark.tone), coverage(pixels - 2.0, 1.0))
    .with_alpha(coverage(pixels - 3.5, 1.0))
}
