import ./rules/load

test "a pair is sewn when it arrives, on the nearest free square of its color" {
  var quilt = Quilt.new(1)
  middle = side * side / 2
  pattern = Pattern { color: quilt.patches[middle].pattern.color, stripe: :dotted, size: :large }
  quilt.send(pattern, hall.quilt - vec2(46.5, 0.0), 100)
  quilt.sew(131)
  expect quilt.sewn == 0 and quilt.rolls.size == 1
  quilt.sew(132)
  expect quilt.sewn == 1 and quilt.rolls.is_empty()
  expect quilt.patches[middle] == Patch { pattern, is_sewn: true }
}

test "every pair of a full load gets a square of its own, inside the frame" {
  var quilt = Quilt.new(7)
  socks = load.new(7).sorted_by(sock => Int(sock.pattern.color))
  for k in 0..socks.size by 2 { quilt.send(socks[k].pattern, Vec2.zero(), 0) }
  quilt.sew(1000)
  quilt.make_room(10.0)
  expect quilt.patches.count(patch => patch.is_sewn) == 25_000
  expect (quilt.place_of(0) - hall.quilt).max_abs_component() < hall.cloth_radius
}
