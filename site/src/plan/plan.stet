// The belts, forks and racks as the player has laid them out. A Plan is a plain value, with no
// socks in it, so undoing a change is only going back to an earlier one.
import shading { Vec2 }
import ../rules/fork { Fork }
import ../rules/routes { Branch, Routes, Stop, StopId }
import ../rules/sock { Sock }
import ./hall
import ./path { Spot }

pub const most_racks = 20
pub const most_stops = 4000

// How far from a belt the pointer may be and still touch it.
pub const reach: F32 = 4.5

const shortest_loop = 10
const fork_spacing: F32 = 5.0

// A stroke begins about where its turn should end, so its fork goes a few stops earlier.
const run_up = 3

// One rack would cover two belts this close, give or take a stop.
const side_by_side: F32 = hall.rack_radius + 1.0

pub table Refusal | message: Str {
  starts_off_belt | "That has to be on a belt."
  ends_off_belt   | "End on a belt, so that the socks can get back."
  too_short       | "That's too short for a loop."
  too_long        | "The laundry has run out of belt."
  blocked         | "Belts have to stay on the open floor."
  crowded         | "There's no room there. Try further along the belt."
  no_racks_left   | "Every rack is in use. Take one down first."
  under_rack      | "A belt would run under a rack without calling at it."
  crowded_merge   | "A belt would run under a rack here, and there's no room where the belts join."
  broken          | "A belt can't have a gap or a kink in it."
  not_a_rack      | "Only a rack can be closed."
}

pub data Source { stop: StopId, fork: Fork }

// A belt's stops are numbered on from `first`, and its last one leads to `joins`. Every belt but
// the main one is a loop, which leaves an older belt at its `source` and joins an older one.
pub data Belt { first: StopId, spots: List<Spot>, joins: StopId, source: Source? }

pub fn Belt.has(self, stop: StopId) -> Bool { @first <= stop < @first + @spots.size }

pub fn Belt.after(self, stop: StopId) -> StopId {
  if @has(stop + 1) { stop + 1 } else { @joins }
}

// Its stops, with the ones that it leaves and joins.
pub fn Belt.course(self) -> List<StopId> {
  spec before = if @source is none { 0 } else { 1 }
  claim result.size == before + @spots.size + 1 and result.last() == @joins
  claim if @source is some(source) { result[0] == source.stop }
  claim every stop in @first..@end() { result[before + stop - @first] == stop }

  own = List.filled_by(@spots.size, k => @first + k) + [@joins]
  if @source is some(source) { [source.stop] + own } else { own }
}

// A loop's sign stands a little way in, where it has begun to turn away.
pub fn Belt.sign(self) -> Spot { @spots[min(6, @spots.size - 1)] }

// Erasing a belt doesn't renumber the other belts' stops, so the socks on them stay where they are.
// `closed` are the racks that hang no more socks.
pub type Plan {
  pub readonly belts: List<Belt>,
  pub readonly racks: List<StopId> = [],
  pub readonly closed: List<StopId> = [],
  pub readonly chute: StopId,
  pub readonly next_stop: StopId,
}
  // The main belt comes first. It has the intake and the chute, and comes round to itself.
  claim @belts.first() is some(main)
    and main.source is none
    and main.first == routes.intake
    and main.has(main.joins)
    and main.has(@chute)
  // No two belts share a stop, and a new belt's stops are new.
  claim every belt in @belts { belt.first < belt.end() <= @next_stop }
  claim every later in 0..@belts.size {
    every earlier in 0..later { @belts[earlier].end() <= @belts[later].first }
  }
  claim every method { @next_stop >= old @next_stop }
  // Every loop leaves and joins belts that are there, so no sock can fall off an end.
  claim every loop_index in 1..@belts.size {
    belt = @belts[loop_index]
    belt.source is some(source)
      and source.stop < belt.first
      and @has(source.stop)
      and belt.joins < belt.first
      and @has(belt.joins)
  }
  // No stop has two forks, of which one would have to be ignored.
  claim every later in 0..@belts.size {
    every earlier in 0..later { @belts[earlier].source?.stop != @belts[later].source?.stop }
  }
  // Every rack is on a belt, and none is at the intake, where socks land without passing it.
  claim @racks.size <= most_racks
  claim every rack in @racks { @has(rack) and rack != routes.intake }
  // A belt passes under a rack only by way of the rack's own stop, so its socks call there.
  claim every rack in @racks {
    every belt in @belts { calls_at(@belts, belt, rack) }
  }
  // A fork holds until the player changes that fork, or erases its loop.
  claim every method except [set_fork] { @keeps_forks_of(old self) }
  claim every method except [set_fork, erase_loop, strip] { @builds_on(old self) }
  // A new rack is open, and a rack that stays is closed or opened only by the player.
  claim every stop in @closed { @racks.has(stop) }
  claim every method except [set_closed] { @keeps_closed_as(old self) }

spec fn Belt.end(self) -> Int { @first + @spots.size }

pub spec fn Plan.has(self, stop: StopId) -> Bool { @belts.any(belt => belt.has(stop)) }

pub spec fn Plan.fork_at(self, stop: StopId) -> Fork? {
  @belts.first_where(belt => belt.source?.stop == stop)?.source?.fork
}

// Whether a sock can go between these stops in one beat, on this belt or by turning on to it.
spec fn Belt.leads(self, from: StopId, to: StopId) -> Bool {
  (@has(from) and to == @after(from)) or (@source?.stop == from and to == @first)
}

spec fn spot_on(belts: [Belt], stop: StopId) -> Spot? {
  belt = try belts.first_where(it => it.has(stop))
  belt.spots[stop - belt.first]
}

spec fn goes_under(from: Spot?, to: Spot?, rack: Spot?) -> Bool {
  opaque

  (from, to, rack) is (some(here), some(next), some(center))
    and here.passes(next, center.at, hall.rack_radius)
}

spec fn calls_at(belts: [Belt], belt: Belt, rack: StopId) -> Bool {
  every from: StopId {
    every to: StopId {
      if belt.leads(from, to) and to != rack {
        not goes_under(spot_on(belts, from), spot_on(belts, to), spot_on(belts, rack))
      }
    }
  }
}

// Each of the earlier plan's forks is as it was, or has gone.
pub spec fn Plan.keeps_forks_of(self, before: Plan) -> Bool {
  every stop: StopId {
    if before.fork_at(stop) is some(was) and @fork_at(stop) is some(now) { now == was }
  }
}

// The closed racks are just those that were closed in the earlier plan, and are still standing.
pub spec fn Plan.keeps_closed_as(self, before: Plan) -> Bool {
  every stop: StopId {
    @closed.has(stop) == (before.closed.has(stop) and @racks.has(stop))
  }
}

// All of the earlier plan's belts are here, with their forks, just as they were.
pub spec fn Plan.builds_on(self, before: Plan) -> Bool {
  @belts.size >= before.belts.size and identical(@belts[..before.belts.size], before.belts[..])
}

// The main belt follows these points, and then goes on from its own spot that's nearest to its end.
pub fn Plan.new(points: [Vec2], chute_near: Vec2) -> Plan {
  spots = path.smooth(points)
  if spots.size < shortest_loop { panic("the main belt is too short") }
  joins = nearest(spots[..spots.size / 2], spots[spots.size - 1].at)
  belt = Belt { first: 0, spots: spots[..spots.size - 1], joins, source: none }
  Plan { belts: [belt], chute: nearest(belt.spots, chute_near), next_stop: belt.spots.size }
}

fn nearest(spots: [Spot], point: Vec2) -> Int {
  claim spots.is_empty() or 0 <= result < spots.size

  var best = 0
  for index, spot in spots {
    if (spot.at - point).length_squared() < (spots[best].at - point).length_squared() {
      best = index
    }
  }

  best
}

// ## Looking things up

pub fn Plan.belt_of(self, stop: StopId) -> read Belt {
  index = @belts.find_where(belt => belt.has(stop)) else panic("no belt has that stop")
  @belts[index]
}

fn Plan.has_stop(self, stop: StopId) -> Bool { @belts.any(belt => belt.has(stop)) }

pub fn Plan.spot(self, stop: StopId) -> Spot { spot_among(@belts, stop) }

fn spot_among(belts: [Belt], stop: StopId) -> Spot {
  claim identical(spot_on(belts, stop), some(result))

  index = belts.find_where(belt => belt.has(stop)) else panic("no belt has that stop")
  belts[index].spots[stop - belts[index].first]
}

fn Plan.distance(self, stop: StopId, point: Vec2) -> F32 { (@spot(stop).at - point).length() }

fn Plan.gap(self, stop: StopId, other: StopId) -> F32 { @distance(stop, @spot(other).at) }

fn Plan.after(self, stop: StopId) -> StopId { @belt_of(stop).after(stop) }

pub fn Plan.stop_near(self, point: Vec2) -> StopId? {
  claim if result is some(stop) { @has(stop) }

  stops = @belts.map(belt => belt.first + nearest(belt.spots, point))
  stops.filter(stop => @distance(stop, point) < reach).min_by(stop => @distance(stop, point))
}

pub fn Plan.forks(self) -> List<Source> { @belts.filter_map(belt => belt.source) }

// The loop whose fork is at this stop.
pub fn Plan.loop_from(self, stop: StopId) -> read Belt? {
  @belts.get(try @belts.find_where(belt => belt.source?.stop == stop))
}

// Whether `routes` has just this plan's belts, forks, racks and chute, with the same racks closed.
pub spec fn Plan.is_mapped_by(self, routes: Routes) -> Bool {
  opaque

  routes.racks == @racks
    and routes.closed == @closed
    and routes.chute == @chute
    and has_stops_of(@belts, routes.stops)
}

spec fn has_stops_of(belts: [Belt], stops: Map<StopId, Stop>) -> Bool {
  every id: StopId { stops.get(id) == stop_on(belts, id) }
}

spec fn stop_on(belts: [Belt], id: StopId) -> Stop? {
  belt = try belts.first_where(it => it.has(id))
  next = if id + 1 < belt.end() { id + 1 } else { belt.joins }
  fed = belts.first_where(it => it.source?.stop == id) else return Stop { next }
  Stop { next, branch: Branch { fork: (try fed.source).fork, first: fed.first } }
}

pub fn Plan.routes(self) -> Routes {
  claim @is_mapped_by(result) and result.is_joined_up()

  var stops = Map<StopId, Stop>()
  for index, belt in @belts {
    invariant has_stops_of(@belts[..index], stops)

    for id in belt.first..belt.first + belt.spots.size {
      invariant every other: StopId {
        stops.get(other)
          == if belt.first <= other < id {
            some(Stop { next: belt.after(other) })
          } else {
            stop_on(@belts[..index], other)
          }
      }

      stops[id] = Stop { next: belt.after(id) }
    }

    if belt.source is some(source) {
      stops[source.stop].branch = Branch { fork: source.fork, first: belt.first }
    }
  }

  Routes { stops, racks: @racks, closed: @closed, chute: @chute }
}

// The socks meet exactly the forks that the player set, and wherever they're sent, there's a belt.
pub proof fn routes_are_sound(plan: Plan, routes: Routes, id: StopId) {
  require plan.is_mapped_by(routes)

  claim routes.stops.get(id)?.branch?.fork == plan.fork_at(id)
  claim routes.stops.has(id) == plan.has(id)
  claim if routes.stops.get(id) is some(stop) {
    plan.has(stop.next) and if stop.branch is some(branch) { plan.has(branch.first) }
  }
}

// Whichever way the forks send a sock, if that takes it under a rack, it's to the rack's own stop.
pub proof fn socks_call_at_racks(plan: Plan, routes: Routes, from: StopId, sock: Sock, beat: Int) {
  require plan.is_mapped_by(routes) and routes.stops.has(from)

  spec to = routes.stops[from].next_for(sock, beat)
  claim every rack in routes.racks {
    if goes_under(spot_on(plan.belts, from), spot_on(plan.belts, to), spot_on(plan.belts, rack)) {
      to == rack
    }
  }
}

// ## Loops

// The loop that a stroke from one belt to another would make.
pub fn Plan.loop_along(self, stroke: [Vec2]) -> Belt {
  claim if succeeds {
    result.first == @next_stop and result.spots.size > 0 and @has(result.joins)
  }

  claim if succeeds { result.source is some(source) and @can_fork_at(source.stop) }
  claim if succeeds {
    every rack in @racks { calls_at(@belts + [result], result, rack) }
  }

  start = @fork_site(stroke.first() else fail Refusal.starts_off_belt)
  end = @stop_near(stroke[stroke.size - 1]) else fail Refusal.ends_off_belt
  if path.length_of(stroke) < F32(shortest_loop) { fail Refusal.too_short }
  goals = @stops_from(end, 12)
  (goal, points) = path.finish(path.follow(@spot(start), stroke), goals.map(stop => @spot(stop)))
  line = path.smooth(points)
  if line.size < shortest_loop { fail Refusal.too_short }

  // The line's two ends are stops of the older belts.
  if not [line[0], line[line.size - 1]].all(spot => hall.is_clear(spot.at)) { fail Refusal.blocked }
  source = Source { stop: start, fork: :coin }
  belt = Belt { first: @next_stop, spots: line[1..line.size - 1], joins: goals[goal], source }
  @check_loop(belt)
  belt
}

// Refuses a loop that doesn't fit among the belts, signs and racks that are here.
fn Plan.check_loop(self, belt: Belt) {
  require belt.spots.size > 0

  claim if succeeds {
    every rack in @racks { calls_at(@belts + [belt], belt, rack) }
  }

  if not belt.spots.all(spot => hall.is_clear(spot.at)) { fail Refusal.blocked }
  if @belts.sum(it => it.spots.size) + belt.course().size > most_stops { fail Refusal.too_long }
  if not @has_room_at(belt.sign().at, hall.rack_radius, fork_spacing) { fail Refusal.crowded }
  belts = @belts + [belt]
  if @racks.any(rack => not bypasses(belts, belt, rack).is_empty()) { fail Refusal.under_rack }
}

spec fn Plan.can_fork_at(self, stop: StopId) -> Bool {
  @has(stop) and every belt in @belts { belt.source?.stop != stop }
}

// The stop at which a loop would leave, for a stroke that begins at this point.
pub fn Plan.fork_site(self, point: Vec2) -> StopId {
  claim if succeeds { @can_fork_at(result) }

  touched = @stop_near(point) else fail Refusal.starts_off_belt
  earliest = max(touched - run_up, @belt_of(touched).first)
  @stops_from(earliest, 8).first_where(stop => @has_room(stop, hall.rack_radius, fork_spacing))
    else fail Refusal.crowded
}

fn Plan.stops_from(self, first: StopId, count: Int) -> List<StopId> {
  claim if @has(first) {
    every stop in result { @has(stop) }
  }

  var stops: List<StopId> = [first]
  for k in 1..count { stops.push(@after(stops[k - 1])) }
  stops
}

fn Plan.has_room(self, stop: StopId, from_racks: F32, from_forks: F32) -> Bool {
  at = @spot(stop).at
  @has_room_at(at, from_racks, from_forks)
    and @forks().all(source => source.stop != stop and @distance(source.stop, at) >= from_forks)
}

// Racks and signs are kept apart, so that each can be seen and tapped.
fn Plan.has_room_at(self, point: Vec2, from_racks: F32, from_signs: F32) -> Bool {
  @racks.all(rack => @distance(rack, point) >= from_racks)
    and @belts.all(belt => belt.source is none or (belt.sign().at - point).length() >= from_signs)
}

// Returns the stop of the new loop's fork.
pub fn Plan.add_loop(edit self, stroke: [Vec2], fork: Fork = :coin) -> StopId {
  claim if fails { identical(self, old self) } else { @fork_at(result) == fork }
  claim @racks == old @racks

  belt = @loop_along(stroke)
  source = belt.source else panic("a loop has a source")
  spec checked = @belts + [belt]
  @next_stop += belt.spots.size
  @belts.push(Belt { ..belt, source: Source { stop: source.stop, fork } })
  prove every stop: StopId { identical(spot_on(@belts, stop), spot_on(checked, stop)) }
  prove every stop: StopId {
    if (old self).has(stop) { identical(spot_on(@belts, stop), spot_on(old @belts, stop)) }
  }

  source.stop
}

// Builds a loop again, spot for spot. It's refused unless it keeps the rules of one that's drawn.
pub fn Plan.restore_loop(edit self, source: Source, take spots: List<Spot>, joins: StopId) {
  spec restored = Belt { first: old @next_stop, spots: old spots, joins, source }
  claim if succeeds {
    identical(@belts, old @belts + [restored]) and @racks == old @racks
  }

  if not @has_stop(source.stop) { fail Refusal.starts_off_belt }
  if not @has_stop(joins) { fail Refusal.ends_off_belt }
  line = [@spot(source.stop)] + spots + [@spot(joins)]
  if line.size < shortest_loop { fail Refusal.too_short }
  if not path.is_smooth(line) { fail Refusal.broken }
  if not @has_room(source.stop, hall.rack_radius, fork_spacing) { fail Refusal.crowded }
  belt = Belt { first: @next_stop, spots, joins, source }
  @check_loop(belt)
  @next_stop += belt.spots.size
  @belts.push(belt)
  prove every stop: StopId {
    if (old self).has(stop) { identical(spot_on(@belts, stop), spot_on(old @belts, stop)) }
  }
}

pub fn Plan.set_fork(edit self, stop: StopId, fork: Fork) {
  claim if (old self).fork_at(stop) is not none { @fork_at(stop) == fork }

  // No other fork changes, and nothing else does either.
  claim every other: StopId {
    other == stop or @fork_at(other) == (old self).fork_at(other)
  }

  claim @belts.size == old @belts.size and @racks == old @racks
  claim every index, was in old @belts {
    identical(@belts[index], Belt { ..was, source: @belts[index].source })
      and @belts[index].source?.stop == was.source?.stop
  }

  for edit belt in @belts {
    if edit belt.source is some(source) and source.stop == stop { source.fork = fork }
  }

  prove every at: StopId { identical(spot_on(@belts, at), spot_on(old @belts, at)) }
}

spec fn Belt.falls_with(self, stop: StopId, others: [Belt]) -> Bool {
  source = @source else return false
  @has(stop) or others.any(other => other.has(source.stop) or other.has(@joins))
}

// The loop that has this stop, and every loop that would be left hanging without it. The main belt
// can't be erased, so for one of its stops there are none.
pub fn Plan.resting_on(self, stop: StopId) -> List<Belt> {
  claim every gone in result {
    any belt in @belts { identical(belt, gone) }
  }

  claim every belt in @belts {
    result.any(gone => gone.first == belt.first) == belt.falls_with(stop, result)
  }

  var doomed = List<Belt>()
  for belt in @belts {
    source = belt.source else continue
    if belt.has(stop) or doomed.any(older => older.has(source.stop) or older.has(belt.joins)) {
      doomed.push(belt)
    }
  }

  doomed
}

pub fn Plan.erase_loop(edit self, stop: StopId) {
  // A loop goes if it has this stop, or would be left hanging. The other belts stay as they were.
  claim identical(@belts, (old @belts).filter(belt => @has(belt.first)))
  claim every belt in old @belts {
    @has(belt.first) == match belt.source {
      some(source) => not belt.has(stop) and @has(source.stop) and @has(belt.joins)
      none => true
    }
  }

  claim @racks == (old @racks).filter(rack => @has(rack))

  doomed = @resting_on(stop)
  @belts.retain(belt => not doomed.any(gone => gone.first == belt.first))
  @racks.retain(rack => not doomed.any(gone => gone.has(rack)))
  @closed.retain(rack => not doomed.any(gone => gone.has(rack)))
  prove every at: StopId {
    if @belts.any(belt => belt.has(at)) { identical(spot_on(@belts, at), spot_on(old @belts, at)) }
  }

  prove every belt in old @belts {
    every at: StopId {
      if belt.has(at) { @has(at) == not doomed.any(gone => gone.first == belt.first) }
    }
  }

  prove every at: StopId {
    @has(at) == ((old self).has(at) and not doomed.any(gone => gone.has(at)))
  }

  proof filter_same(
    old @belts,
    belt => not doomed.any(gone => gone.first == belt.first),
    belt => @has(belt.first),
  )
}

// Leaves only the main belt.
pub fn Plan.strip(edit self) {
  @belts.truncate(1)
  @racks.clear()
  @closed.clear()
}

// No belt that's added from now on will have a stop below this one.
pub fn Plan.retire_stops_below(edit self, stop: StopId) { @next_stop = max(@next_stop, stop) }

// ## Racks

// The stop at which a rack would stand, for a touch at this point.
pub fn Plan.rack_site(self, point: Vec2) -> StopId {
  claim if succeeds {
    @has(result) and result != routes.intake and @racks.size < most_racks
  }

  claim if succeeds {
    every belt in @belts { calls_at(@belts, belt, result) }
  }

  stop = @stop_near(point) else fail Refusal.starts_off_belt
  if @racks.size >= most_racks { fail Refusal.no_racks_left }

  // On a merge, the rack moves on to where the belts have joined, and so serves both.
  passing = @all_bypasses(stop)
  merges = passing.filter_map(other => @merge_of(stop, other))
  if not merges.is_empty() {
    return merges.first_where(
      merge => @has_room_for_rack(merge) and @all_bypasses(merge).is_empty()
    ) else fail Refusal.crowded_merge
  }

  if not @has_room_for_rack(stop) { fail Refusal.crowded }
  if not passing.is_empty() { fail Refusal.under_rack }
  stop
}

// Socks land on the intake without passing it, so a rack there would miss them.
fn Plan.has_room_for_rack(self, stop: StopId) -> Bool {
  stop != routes.intake and @has_room(stop, hall.rack_radius * 1.9, hall.rack_radius)
}

// The stops to which this belt would carry socks under a rack at that stop, without their calling.
fn bypasses(belts: [Belt], belt: Belt, rack: StopId) -> List<StopId> {
  claim if result.is_empty() and belt.spots.size > 0 { calls_at(belts, belt, rack) }

  (stops, center) = (belt.course(), spot_among(belts, rack))
  var found = List<StopId>()
  for k in 1..stops.size {
    invariant if found.is_empty() {
      every j in 1..k {
        stops[j] == rack
          or not goes_under(
            spot_on(belts, stops[j - 1]),
            spot_on(belts, stops[j]),
            spot_on(belts, rack),
          )
      }
    }

    (from, to) = (spot_among(belts, stops[k - 1]), spot_among(belts, stops[k]))
    if stops[k] != rack and from.passes(to, center.at, hall.rack_radius) { found.push(stops[k]) }
  }

  found
}

fn Plan.all_bypasses(self, rack: StopId) -> List<StopId> {
  claim if result.is_empty() {
    every belt in @belts { calls_at(@belts, belt, rack) }
  }

  @belts.flat_map(belt => bypasses(@belts, belt, rack))
}

// Where the belts through these stops join, if they run side by side until then.
fn Plan.merge_of(self, stop: StopId, other: StopId) -> StopId? {
  claim if result is some(merge) and @has(stop) { @has(merge) }

  var left = stop, right = other
  while left != right {
    (next_left, next_right) = (@after(left), @after(right))
    if @gap(next_left, right) < @gap(left, next_right) {
      left = next_left
    } else {
      right = next_right
    }

    if @gap(left, right) > side_by_side { return none }
  }

  left
}

pub fn Plan.add_rack(edit self, point: Vec2) -> StopId {
  claim if fails { identical(self, old self) } else { @racks == old @racks + [result] }

  stop = @rack_site(point)
  @racks.push(stop)
  stop
}

// Puts a rack back at just this stop. It's refused unless a tap could have put it there.
pub fn Plan.restore_rack(edit self, stop: StopId) {
  claim if succeeds {
    @racks == old @racks + [stop] and identical(@belts, old @belts)
  }

  if not @has_stop(stop) { fail Refusal.starts_off_belt }
  if @racks.size >= most_racks { fail Refusal.no_racks_left }
  if not @has_room_for_rack(stop) { fail Refusal.crowded }
  if not @all_bypasses(stop).is_empty() { fail Refusal.under_rack }
  @racks.push(stop)
}

pub fn Plan.erase_rack(edit self, stop: StopId) {
  claim every rack: StopId {
    @racks.has(rack) == (rack != stop and (old @racks).has(rack))
  }

  @racks.retain(rack => rack != stop)
  @closed.retain(rack => rack != stop)
}

pub fn Plan.set_closed(edit self, rack: StopId, is_closed: Bool) {
  claim if @racks.has(rack) { @closed.has(rack) == is_closed }

  // No other rack changes, and no fork or belt does.
  claim every other: StopId {
    other == rack or @closed.has(other) == (old @closed).has(other)
  }

  claim identical(self, Plan { ..old self, closed: @closed })

  if not is_closed {
    @closed.retain(other => other != rack)
  } else if @racks.has(rack) and not @closed.has(rack) {
    @closed.push(rack)
  }
}
