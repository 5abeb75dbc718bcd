import shading { vec2 }

fn spot(x: i8, y: i8, turn: u8) -> Spot {
  Spot { at: vec2(F32(x), F32(y)), heading: direction(F32(turn) * tau / 256.0) }
}

test "a line is cut into even pieces, from end to end" {
  expect evenly_spaced([vec2(0.0, 0.0), vec2(0.0, 0.0), vec2(2.0, 0.0), vec2(2.0, 1.0)])
    == [vec2(0.0, 0.0), vec2(1.0, 0.0), vec2(2.0, 0.0), vec2(2.0, 1.0)]
  expect evenly_spaced([]) == []
  expect evenly_spaced([vec2(3.0, 4.0), vec2(3.0, 4.0)]) == [vec2(3.0, 4.0)]
}

test "a link to a spot straight ahead is straight" {
  expect length_of([vec2(0.0, 0.0)] + link(spot(0, 0, 32), spot(30, 30, 32))).is_near(42.43, 0.1)
}

test "a link arrives at its spot, going the right way" (x: i8, y: i8, leaving: u8, arriving: u8) {
  (from, to) = (spot(0, 0, leaving), spot(x, y, arriving))
  points = [from.at - from.heading, from.at] + link(from, to)
  expect (points[points.size - 1] - to.at).length() < 0.05
  expect (points[points.size - 1] - points[points.size - 2]).normalize_or_zero().dot(to.heading)
    > 0.9
}

test "any scribble is followed to its end, with no sharp corner" (scribble: List<(i8, i8)>) {
  stroke = scribble.map(((x, y)) => vec2(F32(x), F32(y)) / 4.0)
  trail = follow(spot(0, 0, 0), stroke)
  points = trail.map(spot => spot.at)
  for k in 2..points.size {
    expect (points[k] - points[k - 1]).dot(points[k - 1] - points[k - 2]) > 0.979
  }

  if length_of(stroke) > 5.0 {
    expect (points[points.size - 1] - stroke[stroke.size - 1]).length() < 12.0
  }
}

test "a trail that comes at a belt against its flow turns early, and doesn't go round in a circle" {
  trail = follow(spot(0, 0, 224), [vec2(0.0, 0.0), vec2(30.0, -30.0)])
  (_, line) = finish(trail, List.filled_by(12, k => spot(30, i8(k - 30), 64)))
  expect line.all(point => point.x < 31.0)
}
