// A sock's color at each point of a grid over it.
fn picture_of(pattern: Pattern) -> List<Rgb> {
  List.filled_by(400, k => {
    point = vec2(F32(k % 20), F32(k / 20)) / 6.0 - vec2(1.6, 1.6)
    color = paint(pattern, point / half_length(pattern.size), 0.05)
    color.rgb() * color.a
  })
}

fn differ(a: Rgb, b: Rgb) -> Bool {
  (a.r - b.r).abs() + (a.g - b.g).abs() + (a.b - b.b).abs() > 0.2
}

test "socks that aren't twins don't look alike" {
  pictures = sock.all_patterns().map(picture_of)
  for later, picture in pictures {
    for earlier in pictures[..later] {
      expect List.filled_by(400, k => differ(picture[k], earlier[k])).count(it => it) >= 4
    }
  }
}
