// Finished pairs, which spring off their rack, roll up into a ball and bounce away to the quilt.
import gpu
import graphics { RenderPass }
import math { pi }
import shading { Quad, Rgba, Vec2, black, direction, random, saturate, smoothstep, vec2 }
import ../quilt { Quilt, Roll }
import ../rules/sock { Pattern }
import ./knit { Cloth, cream }
import ./lens { Lens, coverage, distance_to_box, shadow_fall, zigzag }

// The twins show side by side for this many beats before they're rolled up.
const embrace_beats: F32 = 9.0

// `lift` is how high it has bounced, and `spin` is how far it has turned.
pub data Ball { over: Vec2, heading: Vec2, radius: F32, lift: F32, spin: F32, pattern: Pattern }

pub fn Ball.center(self) -> Vec2 { @over - vec2(0.0, @lift * 0.6) }

pub fn ball_of(roll: Roll, quilt: Quilt, lens: Lens) -> Ball {
  age = lens.beats - F32(roll.start)
  t = saturate(age / F32(roll.end - roll.start))
  journey = quilt.place_of(roll.square) - roll.from
  progress = shading.mix(t, smoothstep(0.0, 1.0, t), 0.55)
  swerve = journey.perpendicular() * ((random(roll.square) - 0.5) * 0.3)
  full_size = knit.half_length(roll.pattern.size) * 0.55 + 0.55
  radius = shading.mix(quilt.patch_width() / 2.0, full_size, smoothstep(1.0, 0.88, t))
  Ball {
    over: roll.from + journey * progress + swerve * (progress * pi).sin(),
    heading: (journey + swerve * (pi * (progress * pi).cos())).normalize_or_zero(),
    radius: radius * smoothstep(embrace_beats * 0.6, embrace_beats, age),
    lift: (age * (0.24 + 0.12 * t)).sin().abs() * 4.0 * (1.0 - t).powi(2),
    spin: journey.length() * progress * 0.3,
    pattern: roll.pattern,
  }
}

fn embracing_twins(ball: Ball, age: F32) -> [Cloth; 2] {
  t = age / embrace_beats
  scale = (1.0 + 0.7 * smoothstep(0.0, 0.3, t)) * smoothstep(1.1, 0.7, t)
  toward_toe = direction(pi / 2.0 + t.powi(4) * 3.0)
  apart = toward_toe.perpendicular() * (scale * knit.half_length(ball.pattern.size) * 0.42)
  twin = Cloth { at: ball.center() - apart, toward_toe, pattern: ball.pattern, scale }
  [twin, Cloth { ..twin, at: ball.center() + apart }]
}

pub fn draw(edit pass: RenderPass, lens: Lens, quilt: Quilt) {
  var balls = List<Ball>(), twins = List<Cloth>()
  for roll in quilt.rolls {
    ball = ball_of(roll, quilt, lens)
    age = lens.beats - F32(roll.start)
    if age < embrace_beats { twins.extend(embracing_twins(ball, age)) }
    if ball.radius > 0.0 { balls.push(ball) }
  }

  knit.draw(edit pass, lens, twins)
  draw_balls(edit pass, lens, gpu.Buffer.of(balls))
}

fn draw_balls(edit pass: RenderPass, lens: Lens, balls: gpu.Buffer<Ball>) {
  middle = vec2(0.5, 0.5)
  pass.draw_quads(
    balls,
    :alpha,
    ball => Quad.square(ball.over + shadow_fall * (0.7 + ball.lift * 0.5), ball.radius * 1.4),
    (pixel, _) => black.with_alpha(0.5 * smoothstep(0.5, 0.15, (pixel.uv - middle).length())),
  )
  pass.draw_quads(
    balls,
    :alpha,
    ball => Quad.square(ball.center(), ball.radius * 1.3 * (1.0 + ball.lift * 0.07)),
    (pixel, ball) => ball.color_at((pixel.uv - middle) * 2.6, lens.pixel / ball.radius),
  )
}

// It's a plump little barrel, with one cuff folded over its end to hold it. `point` is in radii.
fn Ball.color_at(self, point: Vec2, pixel: F32) -> Rgba {
  (ahead, aside) = (point.dot(@heading), point.cross(@heading))
  around = ahead.atan2(max(1.0 - ahead * ahead, 0.0).sqrt()) - @spin
  to_cuff = 0.4 + 0.1 * around.sin() - aside
  edge = distance_to_box(
    vec2(ahead, aside),
    vec2(0.84 + 0.12 * smoothstep(0.1, -0.1, to_cuff), 1.1),
    0.7,
  )
  color = knit.yarn(@pattern.color)
  body = knit.fabric(color, @pattern.stripe, vec2(around * 0.6, aside * 0.8), pixel * 0.8)
    * (1.0 - 0.55 * smoothstep(0.25, 0.0, to_cuff))
  cuff = color.mix(cream, 0.2) * (0.75 + 0.7 * zigzag(around * 3.0))
  light = 0.5 + 0.5 * saturate(-edge / 0.45).sqrt() - 0.18 * point.dot(shadow_fall)
  (body.mix(cuff, coverage(to_cuff, pixel)) * light).with_alpha(coverage(edge, pixel))
}
