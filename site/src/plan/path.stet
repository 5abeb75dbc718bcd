// Turns a wobbly stroke into a path that a belt could follow, with no sharp corners.
import math { tau }
import shading { Vec2, direction, modulo }

// A place on a path. Spots are about 1.0 apart, and `heading` has a length of 1.0.
pub data Spot { at: Vec2, heading: Vec2 }

pub const turning_radius: F32 = 5.0
const lookahead: F32 = 7.5

pub fn Spot.right(self) -> Vec2 { @heading.perpendicular() }

pub fn Spot.mix(self, other: Spot, t: F32) -> Spot {
  Spot { at: @at.mix(other.at, t), heading: @heading.mix(other.heading, t).normalize_or_zero() }
}

// Whether the step from here to `next` draws level with the point, less than `radius` from it.
pub fn Spot.passes(self, next: Spot, point: Vec2, radius: F32) -> Bool {
  (ahead, behind) = ((point - @at).dot(@heading), (next.at - point).dot(next.heading))
  ahead > 0.0
    and behind >= 0.0
    and (@at.mix(next.at, ahead / (ahead + behind)) - point).length() < radius
}

fn angle_of(vector: Vec2) -> F32 { vector.y.atan2(vector.x) }

// Drives from `start` along the stroke, always steering for a point that's a little way ahead. It
// stops short of the end, to leave room for the turn on to another belt.
pub fn follow(start: Spot, stroke: [Vec2]) -> List<Spot> {
  var trail: List<Spot> = [start], here = start
  targets = evenly_spaced(stroke)
  for target in targets[..max(targets.size - 4, 0)] {
    while (target - here.at).length() > lookahead {
      here = here.steer_toward(target)
      trail.push(here)
    }
  }

  trail
}

// Links the trail to whichever of the goals makes the neatest turn, and returns that goal's index
// and the whole line. The trail may give up its last few spots, if that saves going round in a
// circle.
pub fn finish(trail: [Spot], goals: [Spot]) -> (Int, List<Vec2>) {
  var options = List<(Int, Int, F32)>()
  for lost in 0..min(trail.size, 12) by 4 {
    for goal, spot in goals {
      length = shortest_link(trail[trail.size - 1 - lost], spot).length()
      options.push((trail.size - lost, goal, length - F32(lost) * 0.6))
    }
  }

  (kept, goal, _) = options.min_by(option => option.2) else panic("there's no trail, or no goal")
  (goal, trail[..kept].map(spot => spot.at) + link(trail[kept - 1], goals[goal]))
}

fn Spot.steer_toward(self, target: Vec2) -> Spot {
  offset = target - @at
  bearing = @heading.cross(offset).atan2(@heading.dot(offset))
  sharpest = 1.0 / turning_radius
  @advance((bearing * 2.0 / lookahead).clamp(-sharpest, sharpest), 1.0)
}

// Moves along a circle. A positive curvature turns right.
fn Spot.advance(self, curvature: F32, distance: F32) -> Spot {
  half_turn = direction(curvature * distance / 2.0)
  midway = @heading.rotate(half_turn)
  Spot { at: @at + midway * distance, heading: midway.rotate(half_turn) }
}

// A turn, a straight run and another turn. A side is 1.0 for right and -1.0 for left.
data Link { first_side: F32, first_arc: F32, straight: F32, last_side: F32, last_arc: F32 }

fn Link.length(self) -> F32 { @first_arc + @straight + @last_arc }

// This is known as a Dubins path.
fn shortest_link(from: Spot, to: Spot) -> Link {
  sides: List<(F32, F32)> = [(1.0, 1.0), (1.0, -1.0), (-1.0, 1.0), (-1.0, -1.0)]
  links = sides.filter_map(((first, last)) => link_by(from, to, first, last))
  links.min_by(it => it.length()) else panic("two turns to the same side can link any spots")
}

// The points of the shortest link, after `from` and up to `to`.
fn link(from: Spot, to: Spot) -> List<Vec2> {
  best = shortest_link(from, to)
  var points = List<Vec2>(), here = from
  for (side, length) in [
    (best.first_side, best.first_arc),
    (F32(0.0), best.straight),
    (best.last_side, best.last_arc),
  ] {
    steps = (length * 2.0).ceil().to_int_clamped()
    for _ in 0..steps {
      here = here.advance(side / turning_radius, length / F32(steps))
      points.push(here.at)
    }
  }

  points
}

fn link_by(from: Spot, to: Spot, first_side: F32, last_side: F32) -> Link? {
  between = (to.at + to.right() * (last_side * turning_radius))
    - (from.at + from.right() * (first_side * turning_radius))

  // Between opposite turns, the straight run crosses from one side of the circles to the other.
  sidestep = (first_side - last_side) * turning_radius
  if between.length() < sidestep.abs() { return none }
  straight = max(between.length_squared() - sidestep * sidestep, 0.0).sqrt()
  course = angle_of(between) + sidestep.atan2(straight)
  Link {
    first_side,
    first_arc: arc(first_side * (course - angle_of(from.heading))),
    straight,
    last_side,
    last_arc: arc(last_side * (angle_of(to.heading) - course)),
  }
}

// Rounding mustn't make a full circle out of no turn at all.
fn arc(angle: F32) -> F32 {
  max(modulo(angle + 0.001, tau) - 0.001, 0.0) * turning_radius
}

// Evens out a path's bends and spacing, and leaves its ends where they are.
pub fn smooth(points: [Vec2]) -> List<Spot> {
  var eased = evenly_spaced(points)
  for _ in 0..8 {
    for k in 2..eased.size - 2 {
      eased[k] = eased[k].mix(eased[k - 1].mix(eased[k + 1], 0.5), 0.5)
    }
  }

  even = evenly_spaced(eased)
  List.filled_by(even.size, k => Spot {
    at: even[k],
    heading: (even[min(k + 1, even.size - 1)] - even[max(k - 1, 0)]).normalize_or_zero(),
  })
}

// Whether a line is as even as `smooth` leaves one, with room to spare. Its steps are from 0.94 to
// 1.06 long, and at most 0.26 off the heading at either end. A NaN fails each of these tests.
pub fn is_smooth(line: [Spot]) -> Bool {
  for k in 1..line.size {
    (before, here) = (line[k - 1], line[k])
    step = here.at - before.at
    is_even = 0.8 < step.length() < 1.2 and before.faces(step, 0.4) and here.faces(step, 0.4)
    is_aligned = k == line.size - 1 or here.faces(line[k + 1].at - before.at, 0.05)
    if not (is_even and is_aligned) { return false }
  }

  true
}

fn Spot.faces(self, way: Vec2, leeway: F32) -> Bool {
  (@heading - way.normalize_or_zero()).length() < leeway
}

pub fn length_of(points: [Vec2]) -> F32 {
  var length: F32 = 0.0
  for k in 1..points.size { length += (points[k] - points[k - 1]).length() }
  length
}

// The same line, as points that are about 1.0 apart.
pub fn evenly_spaced(points: [Vec2]) -> List<Vec2> {
  last = points.last() else return []
  total = length_of(points)
  gap = total / max(total.round(), 1.0)
  var spaced = List<Vec2>(), passed: F32 = 0.0
  for k in 1..points.size {
    length = (points[k] - points[k - 1]).length()
    while F32(spaced.size) * gap < min(passed + length, total - gap / 2.0) {
      spaced.push(points[k - 1].mix(points[k], (F32(spaced.size) * gap - passed) / length))
    }

    passed += length
  }

  spaced + [last]
}
