// Each fork has a round sign at the mouth of its loop, which shows what turns off there.
import gpu
import graphics { RenderPass }
import math { tau }
import shading { Quad, Rgb, Rgba, Vec2, fract, smoothstep, srgb, vec2 }
import ../plan/hall
import ../plan/plan { Belt, Plan }
import ../rules/fork { Fork }
import ../rules/routes { StopId }
import ../rules/sock { Color, Pattern, Stripe }
import ./knit { Cloth, cream }
import ./lens { Lens, coverage, shadow_fall, with_shadow }

const radius = hall.sign_radius
const navy: Rgb = srgb(0x27457d)
const silver: Rgb = srgb(0xaab3bf)

// `pointing` is the way that the loop leads.
data Plate { at: Vec2, pointing: Vec2, is_coin: Bool }

// One slice of a sign's face, from `start` to `end` in whole turns.
data Wedge { at: Vec2, start: F32, end: F32, color: Rgb, stripe: Stripe }

pub type Signs { plates: List<Plate> = [], wedges: List<Wedge> = [], socks: List<Cloth> = [] }

pub fn Signs.new(plan: Plan) -> Signs {
  var signs = Signs {}
  for belt in plan.belts {
    if belt.source is some(source) { signs.add(belt, source.fork) }
  }

  signs
}

fn Signs.add(edit self, belt: Belt, fork: Fork) {
  at = belt.sign().at
  @plates.push(Plate { at, pointing: belt.sign().heading, is_coin: fork is :coin })
  match fork {
    :coin => {}
    :by_color(colors) => @add_wedges(at, colors.map(color => (knit.yarn(color), Stripe.plain)))
    :by_stripe(stripes) => @add_wedges(at, stripes.map(stripe => (navy, stripe)))
    :by_size(sizes) => for k, size in sizes {
      across = (F32(k) - F32(sizes.size - 1) / 2.0) * 1.4
      pattern = Pattern { color: :blue, stripe: :plain, size }
      scale: F32 = if sizes.size == 1 { 1.15 } else { 0.9 }
      @socks.push(Cloth { at: at + vec2(across, 0.0), toward_toe: vec2(0.0, 1.0), pattern, scale })
    }
  }
}

fn Signs.add_wedges(edit self, at: Vec2, swatches: [(Rgb, Stripe)]) {
  share = 1.0 / F32(max(swatches.size, 1))
  for k, (color, stripe) in swatches {
    @wedges.push(Wedge { at, start: F32(k) * share, end: F32(k + 1) * share, color, stripe })
  }
}

// The sign that's drawn on top at this point, which goes by its fork's stop. Every face lies over
// every plate.
pub fn sign_at(plan: Plan, point: Vec2) -> StopId? {
  var on_plate: StopId? = none
  for belt in plan.belts {
    source = belt.source else continue
    var sign = Signs {}
    sign.add(belt, source.fork)
    if sign.has_face_at(point) { return source.stop }
    if sign.plates.any(plate => plate.outline(point - plate.at) < 0.0) { on_plate = source.stop }
  }

  on_plate
}

fn Signs.has_face_at(self, point: Vec2) -> Bool {
  @wedges.any(wedge => wedge.outline(point - wedge.at) < 0.0)
    or @socks.any(sock => sock.covers(point))
}

pub fn Signs.draw(self, edit pass: RenderPass, lens: Lens) {
  pass.draw_quads(
    gpu.Buffer.of(@plates),
    :alpha,
    plate => Quad.square(plate.at, radius + 3.0),
    (pixel, plate) => plate.color_at(pixel.position_2d() - plate.at, lens),
  )
  pass.draw_quads(
    gpu.Buffer.of(@wedges),
    :alpha,
    wedge => Quad.square(wedge.at, radius),
    (pixel, wedge) => wedge.color_at(pixel.position_2d() - wedge.at, lens),
  )
  knit.draw(edit pass, lens, @socks)
}

// A plate is a disc with one corner, like a drop, which points down the loop.
fn Plate.outline(self, offset: Vec2) -> F32 {
  (ahead, aside) = (offset.dot(@pointing), offset.cross(@pointing).abs())
  (if ahead > aside { (ahead + aside) * 0.7071 } else { offset.length() }) - radius
}

fn Plate.color_at(self, offset: Vec2, lens: Lens) -> Rgba {
  // A coin spins, and shows its bright and dull faces in turn.
  spin = (lens.seconds * 3.0).cos()
  width = 0.12 + 0.88 * spin.abs()
  to_coin = (vec2(offset.x / width, offset.y).length() - 1.8) * width
  coin = silver * (0.75 + 0.35 * spin) * (1.0 - 0.45 * smoothstep(-0.45, -0.2, to_coin))
  edge = @outline(offset)
  face = (cream * 0.55).mix(cream, coverage(edge + 0.14, lens.pixel))
  color = if @is_coin { face.mix(coin, coverage(to_coin, lens.pixel)) } else { face }
  shadow = 0.55 * smoothstep(1.0, -0.5, @outline(offset - shadow_fall))
  with_shadow(color, coverage(edge, lens.pixel), shadow)
}

fn Wedge.outline(self, offset: Vec2) -> F32 {
  from_middle = (fract(offset.y.atan2(offset.x) / tau + 0.75 - (@start + @end) / 2.0) - 0.5).abs()
  to_side = (from_middle - (@end - @start) / 2.0) * tau * offset.length() + 0.06
  to_rim = offset.length() - radius + 0.55
  if @end - @start > 0.99 { to_rim } else { max(to_rim, to_side) }
}

fn Wedge.color_at(self, offset: Vec2, lens: Lens) -> Rgba {
  knit.fabric(@color, @stripe, offset / 1.8, lens.pixel / 1.8)
    .with_alpha(coverage(@outline(offset), lens.pixel))
}
