// The quilt, which has a patch for each pair. Its design gives every square a color beforehand, and
// a pair rolls to the free square of its color that's nearest to the middle.
import math { tau }
import shading { Vec2, direction, fract, random, vec2 }
import ./plan/hall
import ./rules/sock { Color, Pattern }

// An eighth of these squares is enough for one color's pairs from a full load.
pub const rings = 79
pub const side = 2 * rings + 1

// In the hall's units for each beat.
const rolling_speed: F32 = 2.3

// Until it's sewn, a patch has only its color.
pub data Patch { pattern: Pattern, is_sewn: Bool = false }

// A pair on its way to a square. `start` and `end` are beats.
pub data Roll { pattern: Pattern, from: Vec2, square: Int, start: Int, end: Int }

// `squares` has each pair's square, in the order that they were made.
// `free` has each color's squares, with the nearest last. The frame shows `shown_rings` each way
// from the middle, and so the patches shrink as the quilt grows.
pub type Quilt {
  pub readonly patches: List<Patch>,
  pub readonly squares: List<Int> = [],
  pub readonly rolls: List<Roll> = [],
  pub readonly sewn: Int = 0,
  pub readonly shown_rings: F32 = 6.5,
  farthest: F32 = 0.0,
  free: List<List<Int>>,
}

// The design is bands of color that spread out from a star, and widen as they go.
pub fn Quilt.new(seed: Int) -> Quilt {
  distances = List.filled_by(side * side, square => star_distance(offset_of(square), random(seed)))
  shades = distances.map(distance => fract(distance.pow(0.62) / 3.0 + random(seed + 1)))
  by_shade = List.filled_by(side * side, square => square).sorted_by(square => shades[square])
  blank = Patch { pattern: Pattern { color: :red, stripe: :plain, size: :small } }
  var patches = List.filled(side * side, blank), free = List.filled(Color.all.size, List<Int>())
  for rank, square in by_shade {
    color = Color.all[rank * Color.all.size / by_shade.size]
    patches[square].pattern.color = color
    free[Int(color)].push(square)
  }

  for edit squares in free { squares.sort_by(square => -distances[square]) }

  Quilt { patches, free }
}

// The size of the eight-pointed star whose outline passes through this point.
fn star_distance(offset: Vec2, sharpness: F32) -> F32 {
  eighths = offset.y.abs().atan2(offset.x.abs()) * 8.0 / tau
  from_point = direction((eighths - eighths.round()).abs() * tau / 8.0) * offset.length()
  from_point.x + from_point.y * (0.9 + sharpness * 0.7)
}

// In squares from the middle one.
fn offset_of(square: Int) -> Vec2 { vec2(F32(square % side - rings), F32(square / side - rings)) }

// In the hall's units.
pub fn Quilt.patch_width(self) -> F32 { hall.cloth_radius / @shown_rings }

pub fn Quilt.place_of(self, square: Int) -> Vec2 { hall.quilt + offset_of(square) * @patch_width() }

pub fn Quilt.send(edit self, pattern: Pattern, from: Vec2, beat: Int) {
  square = @free[Int(pattern.color)].pop() else panic("the load has too many socks of one color")
  beats = ((hall.quilt - from).length() / rolling_speed).to_int_clamped() + 12
  @squares.push(square)
  @rolls.push(Roll { pattern, from, square, start: beat, end: beat + beats })
  @farthest = max(@farthest, offset_of(square).max_abs_component())
}

// Sews on the pairs that have arrived by this beat.
pub fn Quilt.sew(edit self, beat: Int) {
  for roll in @rolls {
    if roll.end > beat { continue }
    @patches[roll.square] = Patch { pattern: roll.pattern, is_sewn: true }
    @sewn += 1
  }

  @rolls.retain(roll => roll.end > beat)
}

pub fn Quilt.make_room(edit self, seconds: F32) {
  wanted = max(@farthest + 0.5, @shown_rings)
  @shown_rings += (wanted - @shown_rings) * min(seconds * 0.8, 1.0)
}
