// What socks look like. Each is cut out of a quad, and its pattern is worked out for every pixel.
import gpu
import graphics { Fragment, RenderPass }
import math { tau }
import shading { Quad, Rgb, Rgba, Vec2, direction, random, saturate, smoothstep, srgb, vec2 }
import ../rules/sock { Color, Pattern, SockSize, Stripe }
import ./lens { Lens, coverage, distance_to_line, with_shadow, zigzag }

pub const cream: Rgb = srgb(0xfff6e3)

pub table dye(color: Color) -> u32 {
  :red    => 0xe5323b
  :orange => 0xff8427
  :yellow => 0xffd02e
  :green  => 0x5fbf3f
  :teal   => 0x14c2bd
  :blue   => 0x2f72e8
  :purple => 0x9353dd
  :pink   => 0xff86be
}

// A dye's red, green and blue, from 0 to 255, for the page's markup.
pub fn channels(color: Color) -> (Int, Int, Int) {
  packed = Int(dye(color))
  (packed / 65536, packed / 256 % 256, packed % 256)
}

const yarns: [Rgb; 8] = [
  srgb(dye(:red)), srgb(dye(:orange)), srgb(dye(:yellow)), srgb(dye(:green)),
  srgb(dye(:teal)), srgb(dye(:blue)), srgb(dye(:purple)), srgb(dye(:pink)),
]

pub fn yarn(color: Color) -> Rgb { yarns[Int(color)] }

pub table half_length(size: SockSize) -> F32 {
  :small  => 0.95
  :medium => 1.25
  :large  => 1.6
}

// A sock somewhere in the hall. `toward_toe` runs down its leg, and has a length of 1.0.
pub data Cloth { at: Vec2, toward_toe: Vec2, pattern: Pattern, scale: F32 = 1.0, light: F32 = 1.0 }

pub fn Cloth.mix(self, other: Cloth, t: F32) -> Cloth {
  turn = @toward_toe.cross(other.toward_toe).atan2(@toward_toe.dot(other.toward_toe))
  Cloth {
    ..self,
    at: @at.mix(other.at, t),
    toward_toe: @toward_toe.rotate(direction(turn * t)),
    scale: shading.mix(@scale, other.scale, t),
  }
}

// Each sock always lands the same way. This is from -1.0 to 1.0 across a belt, and as much along
// it.
pub fn scatter(number: Int) -> Vec2 {
  vec2(random(number *% 3), random(number *% 3 +% 1)) * 2.0 - vec2(1.0, 1.0)
}

pub fn twist(number: Int) -> Vec2 { direction(random(number *% 3 +% 2) * tau) }

pub fn draw(edit pass: RenderPass, lens: Lens, cloths: [Cloth]) {
  pass.draw_quads(
    gpu.Buffer.of(cloths),
    :alpha,
    cloth => cloth.quad(),
    (fragment, cloth) => cloth.color_at(fragment, lens.pixel),
  )
}

// The quad leaves room for a shadow.
const margin: Vec2 = vec2(0.95, 1.15)

pub fn Cloth.quad(self) -> Quad {
  down = @toward_toe * (half_length(@pattern.size) * @scale)
  Quad { center: @at, across: down.perpendicular() * -margin.x, down: down * margin.y }
}

pub fn Cloth.covers(self, point: Vec2) -> Bool {
  offset = (point - @at) / (half_length(@pattern.size) * @scale)
  outline(vec2(-offset.dot(@toward_toe.perpendicular()), offset.dot(@toward_toe))) <= 0.0
}

pub fn Cloth.color_at(self, fragment: Fragment, pixel: F32) -> Rgba? {
  point = (fragment.uv * 2.0 - vec2(1.0, 1.0)).times(margin)
  if outline(point) > 0.18 { return none }
  color = paint(@pattern, point, pixel / (half_length(@pattern.size) * @scale))
  (color.rgb() * @light).with_alpha(color.a)
}

const heel: Vec2 = vec2(-0.3, 0.4)
const toe: Vec2 = vec2(0.42, 0.66)
const girth: F32 = 0.33

// The distance to the edge of a sock that runs from its cuff at y = -1.0 to its sole at y = 1.0.
pub fn outline(point: Vec2) -> F32 {
  tube = min(distance_to_line(point, vec2(heel.x, -2.0), heel), distance_to_line(point, heel, toe))
  max(tube - girth, -0.97 - point.y)
}

// A sock and its shadow. `pixel` is in the same units as the outline.
pub fn paint(pattern: Pattern, point: Vec2, pixel: F32) -> Rgba {
  edge = outline(point)
  color = yarn(pattern.color)
  darning = min(
    (point - heel - vec2(-0.26, 0.26)).length() - 0.36,
    (point - toe - vec2(0.36, 0.13)).length() - 0.42,
  )
  cuff = color.mix(cream, 0.3)
    * (0.9 + 0.5 * (zigzag(point.x * 9.0) - 0.25) * smoothstep(0.1, 0.03, pixel))
  knitted = fabric(color, pattern.stripe, point - vec2(heel.x, 0.0), pixel)
    .mix(color * 0.5, coverage(darning, pixel))
    .mix(cuff, coverage(point.y + 0.72, pixel))
  roundness = 0.68 + 0.32 * saturate(-edge / 0.14).sqrt()
  with_shadow(knitted * roundness, coverage(edge, pixel), 0.4 * smoothstep(0.18, -0.05, edge))
}

// A piece of knitting. The pattern repeats about twice in each unit.
pub fn fabric(color: Rgb, stripe: Stripe, point: Vec2, pixel: F32) -> Rgb {
  // A pattern that's too fine to see fades to a tint, so that it doesn't shimmer.
  inked = coverage(distance_to_ink(stripe, point), pixel)
  ink = if stripe is :pinstriped | :checked | :argyle { color * 0.22 } else { cream }
  shown = if stripe == :plain { 0.0 } else { inked + (0.2 - inked) * smoothstep(0.16, 0.4, pixel) }
  column = zigzag(point.x * 11.0)
  stitch = zigzag(point.y * 13.0 + column * 1.6) + column - 0.5
  color.mix(ink, shown) * (1.0 + stitch * 0.4 * smoothstep(0.035, 0.012, pixel))
}

fn distance_to_ink(stripe: Stripe, point: Vec2) -> F32 {
  (x, y) = (point.x, point.y)
  match stripe {
    :plain => 1.0
    :banded => zigzag(y * 2.0 + 0.75) / 2.0 - 0.085
    :pinstriped => zigzag(x * 4.5) / 4.5 - 0.04
    :zigzag => zigzag(y * 2.2 + zigzag(x * 2.6) * 0.9) / 3.0 - 0.045
    :dotted => vec2(zigzag((x + y) * 1.7), zigzag((x - y) * 1.7)).length() / 2.4 - 0.105
    :argyle => (zigzag(x * 1.5) + zigzag(y * 1.1)) / 1.9 - 0.22
    :checked => (zigzag(x * 2.0 + 0.25) - 0.25) * (zigzag(y * 2.0) - 0.25) * 5.0
    :candy => zigzag((x + y) * 1.8) / 2.5 - 0.06
  }
}
