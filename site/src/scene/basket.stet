// The wicker basket of strays, and the slide that leads to it from the chute.
import gpu
import graphics { RenderPass }
import math { pi, tau }
import shading { Quad, Rgb, Rgba, Vec2, direction, floor, random, saturate, smoothstep, srgb, vec2 }
import ../plan/hall { basket_radius, belt_radius }
import ../rules/laundry { Stray }
import ../rules/sock { Sock }
import ../world { World }
import ./belts { steel }
import ./knit { Cloth }
import ./lens { Lens, coverage, distance_to_box, shadow_fall, with_shadow, zigzag }

const wicker: Rgb = srgb(0xd6a45e)
const rim_width: F32 = 2.0

// Only this many of the latest strays show, since they bury the rest.
const top_layer = 1100

// Once the basket has this many, every so often a stray spills on to the floor.
const brimful = 2400
const spill_gap = 30

// A stray takes this many beats to get to the basket.
const travel_beats: F32 = 26.0

// This goes under the belts.
pub fn draw_wicker(edit pass: RenderPass, lens: Lens, chute: Vec2) {
  pass.draw_quads(
    gpu.Buffer.of([hall.basket]),
    :alpha,
    center => Quad.square(center, basket_radius + 4.0),
    (pixel, center) => wicker_at(pixel.position_2d() - center, lens),
  )
  pass.draw_quads(
    gpu.Buffer.of([chute]),
    :alpha,
    top => Quad.stroke(top, foot_of_slide(top), belt_radius + 3.0),
    (pixel, top) => slide_at(pixel.position_2d(), top, lens),
  )
}

fn foot_of_slide(chute: Vec2) -> Vec2 {
  hall.basket + (chute - hall.basket).normalize_or_zero() * (basket_radius - rim_width - 0.5)
}

fn slide_at(point: Vec2, top: Vec2, lens: Lens) -> Rgba {
  run = foot_of_slide(top) - top
  heading = run.normalize_or_zero()
  offset = point - top - run / 2.0
  (along, across) = (offset.dot(heading), offset.cross(heading))
  half_size = vec2(run.length() / 2.0, belt_radius)
  trough = steel * (0.36 + 0.1 * (along * 0.3).sin() + 0.04 * across * across)
  color = (steel * 0.95).mix(trough, coverage(across.abs() - belt_radius + 0.4, lens.pixel))
  shadow =
    0.45 * smoothstep(1.2, -0.5, distance_to_box(vec2(along - 0.5, across + 0.8), half_size, 0.5))
  with_shadow(
    color,
    coverage(distance_to_box(vec2(along, across), half_size, 0.5), lens.pixel),
    shadow,
  )
}

// Rings of cane go over and under the spokes, inside a twisted rim.
fn wicker_at(offset: Vec2, lens: Lens) -> Rgba {
  (radius, turns) = (offset.length(), offset.y.atan2(offset.x + 0.0001) / tau)
  ring = radius * 1.1
  weave = (0.55 + 0.45 * (turns * tau * 14.0 + floor(ring) * pi).cos().abs())
    * (0.55 + 0.9 * zigzag(ring))
  over_under = 0.85 + 0.2 * (turns * tau * 14.0 + floor(ring) * pi).cos()
  to_rim = basket_radius - rim_width - radius
  in_shade = 0.4
    + 0.5 * smoothstep(-1.0, 5.0, basket_radius - rim_width - (offset - shadow_fall * 2.0).length())
  twist = 0.6 + 0.9 * zigzag(turns * 44.0 + to_rim * 0.45)
  roundness = 0.55 + 0.5 * (saturate(-to_rim / rim_width) * pi).sin()
  color = wicker
    * shading.mix(weave * over_under * in_shade, twist * roundness, coverage(to_rim, lens.pixel))
  shadow = 0.5 * smoothstep(1.8, -0.8, (offset - shadow_fall * 2.0).length() - basket_radius)
  with_shadow(color, coverage(radius - basket_radius, lens.pixel), shadow)
}

pub fn draw_strays(edit pass: RenderPass, lens: Lens, world: World) {
  strays = world.laundry.strays
  var cloths = List<Cloth>()
  for index in brimful..strays.size by spill_gap {
    cloths.push(cloth_of(strays[index], index, world, lens))
  }

  for index in max(strays.size - top_layer, 0)..strays.size {
    if has_spilled(index) { continue }
    buried = F32(strays.size - index) / F32(top_layer)
    cloths.push(Cloth { ..cloth_of(strays[index], index, world, lens), light: 1.0 - 0.8 * buried })
  }

  knit.draw(edit pass, lens, cloths)
}

// A stray from the chute slides down and hops on to the heap. Any other is tossed there.
pub fn cloth_of(stray: Stray, index: Int, world: World, lens: Lens) -> Cloth {
  Sock { number, pattern } = stray.sock
  resting = Cloth { at: place_in_heap(number, index), toward_toe: knit.twist(number), pattern }
  t = (lens.beats - F32(stray.beat)) / (travel_beats * (0.85 + 0.3 * random(number)))
  if t >= 1.0 { return resting }

  from = world.place_of(stray.from) + knit.scatter(number)
  foot = foot_of_slide(from) + knit.scatter(number) * 1.1
  (launch, sliding) = if stray.from == world.plan.chute {
    (foot, F32(0.65))
  } else {
    (from, F32(0.0))
  }

  if t < sliding {
    return Cloth { ..resting, at: from.mix(foot, (t / sliding).pow(1.3)) }
  }

  flown = (t - sliding) / (1.0 - sliding)
  Cloth {
    at: launch.mix(resting.at, flown * (2.0 - flown)),
    toward_toe: resting.toward_toe.rotate(direction(flown * tau)),
    pattern,
    scale: 1.0 + (flown * pi).sin() * 0.45,
  }
}

fn has_spilled(index: Int) -> Bool { index >= brimful and (index - brimful) % spill_gap == 0 }

// The heap spreads as it grows, until it fills the basket.
fn place_in_heap(number: Int, index: Int) -> Vec2 {
  chance = random(number *% 7 +% 1)
  distance = if has_spilled(index) {
    basket_radius + 0.3 + chance * chance * F32(index).sqrt() * 0.06
  } else {
    chance.sqrt() * min(3.0 + F32(index).sqrt() * 0.3, basket_radius - rim_width - 0.6)
  }

  hall.basket + direction(random(number *% 7) * tau) * distance
}
