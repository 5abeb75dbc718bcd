// The peg racks. Each is a wheel over its belt, with a sock hanging out from each busy peg. A
// closed one has a barrier across it.
import gpu
import graphics { RenderPass }
import math { tau }
import shading { Quad, Rgb, Rgba, Vec2, direction, saturate, smoothstep, srgb, vec2 }
import ../plan/hall { rack_radius }
import ../plan/plan { Plan }
import ../rules/rack { Waiter, peg_count }
import ../rules/routes { StopId }
import ../world { World }
import ./knit { Cloth }
import ./lens { Lens, coverage, distance_to_box, shadow_fall, with_shadow, zigzag }

const hoop_radius = rack_radius + 0.4
const peg_radius: F32 = 2.1
const tray: Rgb = srgb(0x1d2635)
const brass: Rgb = srgb(0xe9b64f)
const peg_wood: Rgb = srgb(0xf2d9a6)
const steel: Rgb = srgb(0x8791a0)
const barrier_red: Rgb = srgb(0xd9303a)
const barrier_white: Rgb = srgb(0xfffaf0)

// A barrier sticks out past the hoop, so that it shows around a trial's label too.
const barrier_half_size: Vec2 = vec2(rack_radius + 1.6, 0.85)
const barrier_slant: Vec2 = vec2(0.7071, -0.7071)
const stripe_length: F32 = 1.9

// A sock takes this many beats to swing up to its peg, and to drop from it.
const swing_beats: F32 = 2.0
pub const drop_beats: F32 = 7.0

// `glow` fades from 1.0 after the rack makes a pair.
data Wheel { at: Vec2, angle: F32, glow: F32, is_closed: Bool }

// Each wheel turns slowly, and starts from an angle of its own.
fn angle_of(rack: StopId, lens: Lens) -> F32 { F32(rack) + lens.beats * 0.012 }

// How a sock hangs on a peg of the rack that stands at `center`.
pub fn on_peg(cloth: Cloth, rack: StopId, center: Vec2, peg: Int, lens: Lens) -> Cloth {
  outward = direction(angle_of(rack, lens) + F32(peg) * tau / F32(peg_count))
  hanging = outward.rotate(direction((lens.beats * 0.35 + F32(peg) * 2.0).sin() * 0.1))
  reach = knit.half_length(cloth.pattern.size)
  Cloth {
    ..cloth,
    at: center
      + outward * (peg_radius - 0.25)
      + hanging * reach
      - hanging.perpendicular() * (reach * 0.3),
    toward_toe: hanging,
  }
}

// The rack that's drawn on top at this point. Every barrier lies over every wheel.
pub fn rack_at(plan: Plan, point: Vec2) -> StopId? {
  barred = plan.racks.last_where(rack => {
    plan.closed.has(rack) and distance_to_barrier(point - plan.spot(rack).at) < 0.0
  })

  barred else try plan.racks.last_where(rack => (point - plan.spot(rack).at).length() < hoop_radius)
}

// `falling` are the socks that racks have just released.
pub fn draw(edit pass: RenderPass, lens: Lens, world: World, take falling: List<Cloth>) {
  laundry = world.laundry
  var wheels = List<Wheel>(), cloths = falling
  recent_pairs = laundry.pairs[max(laundry.pairs.size - 30, 0)..]

  // Racks may overlap, so they're drawn in the order that `rack_at` goes by.
  for stop in world.plan.racks {
    paired_at = recent_pairs.last_where(pair => pair.rack == stop)?.beat else -100
    glow = saturate(1.0 - (lens.beats - F32(paired_at)) / 7.0)
    wheels.push(Wheel {
      at: world.place_of(stop),
      angle: angle_of(stop, lens),
      glow,
      is_closed: laundry.routes.closed.has(stop),
    })

    for waiter in laundry.racks[stop].waiters {
      cloths.push(cloth_of(waiter, stop, world.place_of(stop), lens))
    }
  }

  on_gpu = gpu.Buffer.of(wheels)
  pass.draw_quads(
    on_gpu,
    :alpha,
    wheel => Quad.square(wheel.at, rack_radius + 3.0),
    (pixel, wheel) => wheel.tray_at(pixel.position_2d() - wheel.at, lens),
  )
  knit.draw(edit pass, lens, cloths)
  pass.draw_quads(
    on_gpu,
    :alpha,
    wheel => Quad.square(wheel.at, peg_radius + 1.0),
    (pixel, wheel) => wheel.pegs_at(pixel.position_2d() - wheel.at, lens),
  )
  pass.draw_quads(
    gpu.Buffer.of(wheels.filter(wheel => wheel.is_closed)),
    :alpha,
    wheel => Quad.square(wheel.at, rack_radius + 3.0),
    (pixel, wheel) => barrier_at(pixel.position_2d() - wheel.at, lens),
  )
}

pub fn cloth_of(waiter: Waiter, rack: StopId, center: Vec2, lens: Lens) -> Cloth {
  sock = waiter.single.sock
  on_belt = Cloth {
    at: center,
    toward_toe: knit.twist(sock.number),
    pattern: sock.pattern,
    scale: 0.9,
  }

  // It's half way there at once, or a busy rack would never show a sock on a peg.
  risen = smoothstep(-swing_beats, swing_beats, lens.beats - F32(waiter.hung_at))
  on_belt.mix(on_peg(Cloth { ..on_belt, scale: 1.0 }, rack, center, waiter.peg, lens), risen)
}

// A dark tray sets off the socks that hang over it.
fn Wheel.tray_at(self, offset: Vec2, lens: Lens) -> Rgba {
  outside = offset.length() - hoop_radius
  metal = if @is_closed { steel } else { brass }
  hoop = metal * (0.85 - 0.3 * offset.normalize_or_zero().dot(shadow_fall) + @glow * 0.7)
  inside = tray + brass * (@glow * 0.16 * smoothstep(-4.0, 0.0, outside))
  shadow = 0.5 * smoothstep(1.3, -0.6, (offset - shadow_fall * 1.6).length() - hoop_radius)
  with_shadow(
    hoop.mix(inside, coverage(outside + 0.5, lens.pixel)),
    coverage(outside, lens.pixel),
    shadow,
  )
}

fn Wheel.pegs_at(self, offset: Vec2, lens: Lens) -> Rgba {
  // The six arms are alike, so a point is turned on to the first.
  sector = tau / F32(peg_count)
  from_arm = zigzag((offset.y.atan2(offset.x) - @angle) / sector) * sector
  point = direction(from_arm) * offset.length()
  to_frame = min(point.length() - 0.6, distance_to_box(point, vec2(peg_radius - 0.4, 0.11), 0.0))
  to_peg = distance_to_box(point - vec2(peg_radius - 0.25, 0.0), vec2(0.55, 0.19), 0.1)
  wood = peg_wood * (1.0 - 0.5 * coverage(point.y - 0.025, lens.pixel))
  color = (brass * (0.9 + @glow * 0.5)).mix(wood, coverage(to_peg, lens.pixel))
  edge = min(to_frame, to_peg)
  with_shadow(color, coverage(edge, lens.pixel), 0.4 * smoothstep(0.25, 0.0, edge))
}

// A striped pole, as at a level crossing.
fn barrier_at(offset: Vec2, lens: Lens) -> Rgba {
  to_white =
    (zigzag(offset.dot(barrier_slant) / (2.0 * stripe_length)) - 0.25) * 2.0 * stripe_length
  paint = barrier_red.mix(barrier_white, coverage(to_white, lens.pixel))
  edge = distance_to_barrier(offset)
  shadow = 0.55 * smoothstep(0.8, -0.4, distance_to_barrier(offset - shadow_fall))
  with_shadow(
    tray.mix(paint, coverage(edge + 0.15, lens.pixel)),
    coverage(edge, lens.pixel),
    shadow,
  )
}

fn distance_to_barrier(offset: Vec2) -> F32 {
  distance_to_box(
    vec2(offset.dot(barrier_slant), offset.cross(barrier_slant)),
    barrier_half_size,
    0.4,
  )
}
