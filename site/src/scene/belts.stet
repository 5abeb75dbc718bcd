// The belts, and the socks that ride on them.
import gpu
import graphics { Fragment, RenderPass }
import shading { Quad, Rgb, Rgba, Vec2, black, smoothstep, srgb, vec2 }
import ../plan/decks { Deck, deck_count }
import ../plan/hall { belt_radius }
import ../plan/path { Spot }
import ../plan/plan { Belt, Plan }
import ../rules/laundry { Rider }
import ../rules/routes { StopId }
import ./knit { Cloth }
import ./lens { Lens, coverage, shadow_fall, zigzag }
import ./racks

pub const rubber: Rgb = srgb(0x2b3442)
const tread: Rgb = srgb(0x3d4959)
pub const steel: Rgb = srgb(0xf3efe4)
pub const rail_width: F32 = 0.5

// How far from the middle of a belt a sock may lie.
pub const lane_radius: F32 = belt_radius - 0.85

// The piece of belt between two stops. `heights` are how far its ends are above the floor, and
// `owner` is the first stop of its belt.
data Strip { from: Spot, to: Spot, along: F32, belt_length: F32, heights: Vec2, owner: StopId }

// Where a stop is, and the deck after which its socks are drawn.
data Berth { spot: Spot, deck: Deck }

pub type Belts { strips: List<List<Strip>>, berths: Map<StopId, Berth> }

pub fn Belts.new(plan: Plan) -> Belts {
  deck_of = decks.of(plan)
  var belts = Belts { strips: List.filled(deck_count, List<Strip>()), berths: Map() }

  // An older belt is drawn over a newer one at their junction.
  for belt in reverse plan.belts { belts.add(belt, plan, deck_of) }
  belts
}

fn Belts.add(edit self, belt: Belt, plan: Plan, deck_of: Map<StopId, Deck>) {
  stops = belt.course()
  on_deck = stops.map(stop => deck_of[stop])
  for k, stop in stops[..stops.size - 1] {
    (from, to) = (plan.spot(stop), plan.spot(stops[k + 1]))
    heights = vec2(height_at(on_deck, k), height_at(on_deck, k + 1))
    strip = Strip {
      from,
      to,
      along: F32(k),
      belt_length: F32(stops.size),
      heights,
      owner: belt.first,
    }

    @strips[max(on_deck[k], on_deck[k + 1])].push(strip)

    // A sock near a bridge goes with it, or the bridge's end would be drawn over the sock.
    if belt.has(stop) {
      @berths[stop] = Berth { spot: from, deck: near(on_deck, k).max() else 0 }
    }
  }
}

fn near(on_deck: [Deck], k: Int) -> [Deck] { on_deck[max(k - 4, 0)..min(k + 5, on_deck.size)] }

// An average, so that a bridge's shadow moves away from it gradually.
fn height_at(on_deck: [Deck], k: Int) -> F32 {
  1.0 + F32(near(on_deck, k).sum()) / F32(near(on_deck, k).size)
}

// Where a rider lies, or has got to on its way down from a peg. It's none if its belt has just
// gone.
pub fn Belts.cloth_of(self, rider: Rider, lens: Lens) -> Cloth? {
  spot = (try @berths.get(rider.from)).spot.mix((try @berths.get(rider.at)).spot, lens.fraction)
  sock = rider.single.sock
  scatter = knit.scatter(sock.number)
  lying = Cloth {
    at: spot.at + spot.right() * (scatter.x * lane_radius) + spot.heading * (scatter.y * 0.5),
    toward_toe: spot.heading.rotate(knit.twist(sock.number)),
    pattern: sock.pattern,
  }

  release = rider.release else return lying
  fallen = (lens.beats - F32(release.beat)) / racks.drop_beats
  if fallen >= 1.0 { return lying }
  center = (try @berths.get(release.rack)).spot.at
  hanging = racks.on_peg(lying, release.rack, center, release.peg, lens)
  hanging.mix(lying, smoothstep(0.0, 1.0, fallen))
}

// The riders that are on their way down from a peg, which have to be drawn over the rack's tray.
pub fn Belts.falling(self, riders: [Rider], lens: Lens) -> List<Cloth> {
  riders.filter_map(rider => if has_landed(rider, lens) { none } else { @cloth_of(rider, lens) })
}

fn has_landed(rider: Rider, lens: Lens) -> Bool {
  release = rider.release else return true
  lens.beats - F32(release.beat) >= racks.drop_beats
}

// The rider that's drawn on top at this point, or else the nearest one.
pub fn Belts.rider_near(self, riders: [Rider], lens: Lens, point: Vec2) -> Rider? {
  drawn = riders.filter_map(rider => (rider, try @cloth_of(rider, lens)))
  covering = drawn.filter(((_, cloth)) => cloth.covers(point))
  top = covering.sorted_by(((rider, _)) => @layer_of(rider, lens)).last()
  (top else try drawn.min_by(((_, cloth)) => (cloth.at - point).length())).0
}

// A sock that's falling from a peg is over every deck.
fn Belts.layer_of(self, rider: Rider, lens: Lens) -> Int {
  if has_landed(rider, lens) { @berths[rider.at].deck } else { deck_count }
}

// The first stop of the belt that's drawn on top at this point, rails included.
pub fn Belts.belt_at(self, point: Vec2) -> StopId? {
  for strips in reverse @strips {
    // A deck's rubber is drawn over all of its rails.
    for radius in [belt_radius, belt_radius + rail_width] {
      if strips.last_where(strip => strip.covers(point, radius)) is some(top) { return top.owner }
    }
  }

  none
}

pub fn Belts.draw(self, edit pass: RenderPass, lens: Lens, riders: [Rider]) {
  var cloths = List.filled(deck_count, List<Cloth>())
  for rider in riders {
    if not has_landed(rider, lens) { continue }
    if @cloth_of(rider, lens) is some(cloth) { cloths[@berths[rider.at].deck].push(cloth) }
  }

  for deck, strips in @strips {
    if strips.is_empty() { continue }
    draw_strips(edit pass, lens, gpu.Buffer.of(strips))
    knit.draw(edit pass, lens, cloths[deck])
  }
}

// All the rails are drawn before any rubber, so that no rail runs across the mouth of a junction.
fn draw_strips(edit pass: RenderPass, lens: Lens, strips: gpu.Buffer<Strip>) {
  pass.draw_quads(
    strips,
    :alpha,
    strip => strip.shadow().quad(belt_radius + 1.5),
    (pixel, strip) => shadow_at(
      try strip.shadow().place_of(lens.point_at(pixel)),
      strip.belt_length,
    ),
  )
  pass.draw_quads(
    strips,
    :alpha,
    strip => strip.quad(belt_radius + rail_width + lens.pixel),
    (pixel, strip) => rail_at(try strip.place_of(lens.point_at(pixel)), lens),
  )
  pass.draw_quads(
    strips,
    :alpha,
    strip => strip.quad(belt_radius + lens.pixel),
    (pixel, strip) => rubber_at(try strip.place_of(lens.point_at(pixel)), lens),
  )
}

fn Strip.shadow(self) -> Strip {
  var shadow = self
  shadow.from.at += shadow_fall * @heights.x
  shadow.to.at += shadow_fall * @heights.y
  shadow
}

fn Strip.quad(self, radius: F32) -> Quad {
  heading = (@to.at - @from.at).normalize_or_zero()
  Quad {
    center: @from.at.mix(@to.at, 0.5),
    across: heading * 1.2,
    down: heading.perpendicular() * radius,
  }
}

// How far a point is along the belt (x) and to the right of its middle (y). It's none past either
// end of the strip, and the ends are cut on a slant so that neighbors meet exactly on a bend.
fn Strip.place_of(self, point: Vec2) -> Vec2? {
  (past, short) = ((point - @from.at).dot(@from.heading), (@to.at - point).dot(@to.heading))
  if past < 0.0 or short <= 0.0 { return none }
  spot = @from.mix(@to, past / (past + short))
  vec2(@along + past / (past + short), (point - spot.at).dot(spot.right()))
}

fn Strip.covers(self, point: Vec2, radius: F32) -> Bool {
  @place_of(point) is some(place) and place.y.abs() <= radius
}

// It fades out toward the belt's ends, where it lies on another belt's shadow.
fn shadow_at(place: Vec2, belt_length: F32) -> Rgba {
  fade = smoothstep(1.0, 7.0, min(place.x, belt_length - place.x))
  black.with_alpha(0.5 * fade * smoothstep(belt_radius + 1.5, belt_radius - 0.3, place.y.abs()))
}

fn rail_at(place: Vec2, lens: Lens) -> Rgba {
  outside = place.y.abs() - belt_radius - rail_width
  shine = 0.6 + 0.4 * smoothstep(0.0, -0.2, outside)
  (steel * shine).with_alpha(coverage(outside, lens.pixel))
}

// The treads are chevrons, which point the way that the belt runs.
fn rubber_at(place: Vec2, lens: Lens) -> Rgba {
  to_tread = zigzag((place.x + place.y.abs() * 0.45 - lens.beats) / 3.0) * 3.0 - 0.22
  color = rubber.mix(tread, coverage(to_tread, lens.pixel))
  color.with_alpha(coverage(place.y.abs() - belt_radius, lens.pixel))
}
