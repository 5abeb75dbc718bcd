// Where every sock is. Other modules can only change a Laundry through these methods, so its rules
// hold whatever they do.
import random
import ./rack { Rack, Single, Waiter }
import ./routes { Routes, StopId }
import ./sock { Sock }
import ./turn

pub const beats_per_second = 12
pub const poured_per_beat = 3

// The pouring waits while this many socks are riding.
pub const belt_capacity = 6000

// A sock that has been out for this many beats gives up when it next comes to the chute.
pub const patience = 60 * beats_per_second

// After this many, it gives up wherever it's riding.
pub const longest_search = 3 * 60 * beats_per_second

// A sock on a belt, which went from one stop to the next at the last beat.
pub data Rider { single: Single, from: StopId, at: StopId, release: Release? = none }

// The last time that a rack let a sock go.
pub data Release { rack: StopId, peg: Int, beat: Int }

pub type Pair {
  pub readonly waited: Single,
  pub readonly passed: Single,
  pub readonly rack: StopId,
  pub readonly beat: Int,
}
  // Only identical socks are paired.
  claim @waited.sock.pattern == @passed.sock.pattern

// A sock whose time was up, or whose belt or rack was taken away.
pub data Stray { sock: Sock, from: StopId, beat: Int }

// `load` never changes. `unpoured` is poured from its end, and `poured` doesn't count socks that
// have been tipped back there. `last_poured_at` is a beat. `has_lost_rack` is whether a rack has
// been taken down since the load began.
pub type Laundry {
  pub readonly load: List<Sock>,
  pub readonly routes: Routes,
  pub readonly unpoured: List<Sock>,
  pub readonly riders: List<Rider> = [],
  pub readonly racks: Map<StopId, Rack> = Map(),
  pub readonly pairs: List<Pair> = [],
  pub readonly strays: List<Stray> = [],
  pub readonly poured: Int = 0,
  pub readonly beat: Int = 0,
  last_poured_at: ProofOnly<Int> = proof_only(0),
  has_lost_rack: ProofOnly<Bool> = proof_only(false),
}
  // Twice the pairs plus the singles equals the socks poured in.
  claim 2 * @pairs.size + @riders.size + hanging_on(@racks) + @strays.size == @poured
  claim @poured + @unpoured.size == @load.size
  // No sock is ever lost, copied or changed into another.
  claim every sock: Sock {
    @load.count(other => other == sock)
      == @unpoured.count(other => other == sock)
        + @riders.count(rider => rider.single.sock == sock)
        + @racks.values().sum(rack => rack.copies_of(sock))
        + @pairs.count(pair => pair.waited.sock == sock)
        + @pairs.count(pair => pair.passed.sock == sock)
        + @strays.count(stray => stray.sock == sock)
  }
  // On belts that join up, every rider is on a belt.
  claim if @routes.is_joined_up() {
    every rider in @riders { @routes.stops.has(rider.at) }
  }
  // No sock's time is counted from later than the last pouring.
  claim @last_poured_at <= @beat
  claim every rider in @riders { rider.single.poured_at <= @last_poured_at }
  claim every _, rack in @racks {
    every waiter in rack.waiters { waiter.single.poured_at <= @last_poured_at }
  }
  claim every pub method {
    @last_poured_at == if @poured > old @poured { @beat } else { old @last_poured_at }
  }
  // A method that's added later can't change the load or a fork either, or make a pair outside a
  // beat.
  claim every method { @load == old @load }
  claim every method except [refit] { identical(@routes, old @routes) }
  claim every pub method except [step] { @pairs == old @pairs }
  // Nor can it take a sock off a belt or a peg.
  claim every pub method except [step, refit] { @riders == old @riders }
  claim every pub method except [step, refit, clear_pegs] { identical(@racks, old @racks) }
  // No sock is ever hung on a closed rack.
  claim every pub method { @has_hung_none_on_closed_racks(old self) }
  // A rack's counts start from nothing when it's put up, and then change only in a beat.
  claim every pub method except [step] {
    every stop: StopId {
      not @racks.has(stop) or @counts_at(stop) == (old self).counts_at(stop)
    }
  }
  // Until the player takes a rack down, the racks' pairs add up to the laundry's.
  claim @has_lost_rack or paired_on(@racks) == @pairs.size
  claim every pub method except [refit] { @has_lost_rack == old @has_lost_rack }

spec fn hanging_on(racks: Map<StopId, Rack>) -> Int {
  racks.values().sum(rack => rack.waiters.size)
}

spec fn paired_on(racks: Map<StopId, Rack>) -> Int { racks.values().sum(rack => rack.pairs_made) }

// The pairs that the rack at this stop has made, and the calls that socks have paid it.
pub spec fn Laundry.counts_at(self, stop: StopId) -> (Int, Int) {
  rack = @racks.get(stop) else return (0, 0)
  (rack.pairs_made, rack.sightings)
}

// Each sock on a closed rack was there before, on the same peg and hung at the same beat.
spec fn Laundry.has_hung_none_on_closed_racks(self, before: Laundry) -> Bool {
  every stop, rack in @racks {
    if @routes.closed.has(stop) {
      every waiter in rack.waiters {
        before.racks.get(stop) is some(was) and was.waiters.has(waiter)
      }
    }
  }
}

pub spec fn Laundry.has_all_its_racks(self) -> Bool { not @has_lost_rack }

// Whether socks are still riding three minutes after the last was poured.
pub spec fn Laundry.is_overdue(self) -> Bool {
  not @riders.is_empty() and @beat - @last_poured_at >= 3 * 60 * beats_per_second
}

// The belts have this shape, and there's a rack at each of its racks' stops and nowhere else.
pub spec fn Laundry.runs_on(self, routes: Routes) -> Bool {
  identical(@routes, routes) and every stop: StopId { @racks.has(stop) == routes.racks.has(stop) }
}

pub fn Laundry.new(take load: List<Sock>, take routes: Routes) -> Laundry {
  claim result.load == load and result.poured == 0 and result.runs_on(routes)
  claim result.has_all_its_racks() and every stop: StopId { result.counts_at(stop) == (0, 0) }

  var laundry = Laundry { load, routes, unpoured: load }
  laundry.add_racks()
  laundry
}

// The socks that have been poured in and have no twin: on belts, on pegs or among the strays.
pub fn Laundry.singles(self) -> Int {
  claim 2 * @pairs.size + result == @poured

  @riders.size + @hanging() + @strays.size
}

pub fn Laundry.hanging(self) -> Int {
  claim result == hanging_on(@racks)

  var total = 0
  for _, rack in @racks { total += rack.waiters.size }
  total
}

// Moves every sock on the belts by one stop, and pours a few more. The result is only for proofs.
// It has a list for each round, whose item `k` is the laundry just after that round's rider `k`.
pub fn Laundry.step(edit self) -> ignorable ProofOnly<(List<Laundry>, List<Laundry>)> {
  // Only the player changes a fork or a rack.
  claim identical(@routes, old @routes) and @load == old @load
  claim every stop: StopId { @racks.has(stop) == (old @racks).has(stop) }

  // Whatever the belts and forks, a load comes to an end.
  claim not @is_overdue()

  // Every sock has exactly one turn, and nothing else happens but the pouring.
  claim turn.are_taken_from(0, :twins_only, @beat, old self, result.0)
  claim turn.are_taken_from(0, :everyone, @beat, result.0[0], result.1)
  claim turn.has_poured(result.1[0], poured_per_beat, self) and @beat == old @beat + 1

  // So each sock that finds its twin waiting on its turn ends the beat in a pair.
  claim @has_paired_all_that_met(old @riders, result.0)
  claim @has_paired_all_that_met(result.0[0].riders, result.1)

  // Seen from outside the beat, a waiting sock whose twin comes is paired, whatever else comes too.
  claim every index in 0..(old @riders.size) { @has_paired_twin_ahead(old self, index) }

  @beat += 1
  pairing = @take_waiting_twins()
  moving = @move_riders()
  for count in 0..poured_per_beat {
    invariant turn.has_poured(moving[0], count, self)

    @pour()
  }

  proof_only((pairing, moving))
}

// This comes first, or a sock that came to a full rack could displace the twin of one beside it.
fn Laundry.take_waiting_twins(edit self) -> ProofOnly<List<Laundry>> {
  claim turn.are_taken_from(0, :twins_only, @beat, old self, result) and identical(result[0], self)
  claim every stop: StopId { @racks.has(stop) == (old @racks).has(stop) }
  claim @has_paired_all_that_met(old @riders, result)
  claim every index in 0..(old @riders.size) { @has_paired_twin_ahead(old self, index) }
  claim @has_hung_none_on_closed_racks(old self)

  spec var moments: List<Laundry> = [self]

  // Going backward means that a sock which leaves the list doesn't move those still to come.
  for index in reverse 0..@riders.size {
    invariant turn.are_taken_from(index, :twins_only, @beat, old self, moments)
      and identical(moments[0], self)
    invariant index <= @riders.size and @riders[..index] == (old @riders)[..index]
    invariant every k in index..(old @riders.size) { @has_paired_twin_ahead(old self, k) }

    // A waiting sock stays on its peg until a twin takes it.
    invariant every j in 0..index {
      if turn.twin_ahead(old self, @beat, (old @riders)[j]) is some(twin) {
        turn.twin_ahead(self, @beat, (old @riders)[j]) == twin
          or (@pairs.any(pair => pair.waited == twin)
            and not turn.leads_its_twins(old self, @beat, j))
      }
    }

    if @reaches_twin(@riders[index]) { @advance(index) }
    spec moments = [self] + moments
  }

  proof_only(moments)
}

fn Laundry.move_riders(edit self) -> ProofOnly<List<Laundry>> {
  claim turn.are_taken_from(0, :everyone, @beat, old self, result) and identical(result[0], self)
  claim every stop: StopId { @racks.has(stop) == (old @racks).has(stop) }
  claim @has_paired_all_that_met(old @riders, result)
  claim every pair in old @pairs { @pairs.has(pair) }
  claim @last_poured_at == old @last_poured_at and not @is_overdue()
  claim @has_hung_none_on_closed_racks(old self)

  spec var moments: List<Laundry> = [self]
  for index in reverse 0..@riders.size {
    // The riders from `index` on have each had their turn.
    invariant turn.are_taken_from(index, :everyone, @beat, old self, moments)
      and identical(moments[0], self)
    invariant index <= @riders.size and @riders[..index] == (old @riders)[..index]
    invariant if @beat - @last_poured_at >= longest_search { @riders.size == index }

    @advance(index)
    spec moments = [self] + moments
  }

  proof_only(moments)
}

fn Laundry.pour(edit self) {
  if @riders.size >= belt_capacity { return }
  sock = @unpoured.pop() else return
  single = Single { sock, poured_at: @beat }
  @riders.push(Rider { single, from: routes.intake, at: routes.intake })
  @poured += 1
  @last_poured_at = proof_only(@beat)
}

spec fn Laundry.has_pair(self, waited: Single, passed: Single) -> Bool {
  @pairs.any(pair => pair.waited == waited and pair.passed == passed)
}

// The twin that was waiting for this rider of `before`, if there was one, is in a pair. If several
// of its twins came at once, the first has taken it.
spec fn Laundry.has_paired_twin_ahead(self, before: Laundry, index: Int) -> Bool {
  require 0 <= index < before.riders.size

  rider = before.riders[index]
  twin = turn.twin_ahead(before, @beat, rider) else return true
  @pairs.any(pair => pair.waited == twin)
    and if turn.leads_its_twins(before, @beat, index) { @has_pair(twin, rider.single) }
}

// `moments[k + 1]` is the laundry as rider `k` found it.
spec fn Laundry.has_paired_all_that_met(self, riders: [Rider], moments: [Laundry]) -> Bool {
  moments.size == riders.size + 1 and every k, rider in riders {
    if moments[k + 1].reaches_twin(rider) { @pairs.any(pair => pair.passed == rider.single) }
  }
}

fn Laundry.reaches_twin(self, rider: Rider) -> Bool {
  claim result == (turn.twin_ahead(self, @beat, rider) is not none)

  stop = @routes.stops.get(rider.at) else return false
  rack = @racks.get(stop.next_for(rider.single.sock, @beat)) else return false
  not @is_out_of_time(rider) and rack.holds_twin_of(rider.single.sock)
}

fn Laundry.is_out_of_time(self, rider: Rider) -> Bool {
  @beat - rider.single.poured_at
    >= if rider.at == @routes.chute { patience } else { longest_search }
}

fn Laundry.advance(edit self, index: Int) {
  spec rider = old @riders[index]
  claim turn.is_taken(old self, index, self)
  claim @has_hung_none_on_closed_racks(old self)

  // A sock that the belt brings to its waiting twin leaves in a pair, and no other sock does.
  claim @pairs.size == old @pairs.size + if (old self).reaches_twin(rider) { 1 } else { 0 }
  claim if (old self).reaches_twin(rider) { @pairs[@pairs.size - 1].passed == rider.single }

  // Taking a twin leaves every other sock's twin waiting for it.
  claim if turn.twin_ahead(old self, @beat, rider) is some(taken) {
    @has_pair(taken, rider.single) and every other: Rider {
      if turn.ride_together(@routes, @beat, rider, other) {
        turn.twin_ahead(old self, @beat, other) == taken
      } else {
        turn.twin_ahead(self, @beat, other) == turn.twin_ahead(old self, @beat, other)
      }
    }
  }

  // Whatever rides on from here is at the stop that the fork, if there is one, chose for this sock.
  claim if @riders.size == old @riders.size {
    @routes.stops.get(rider.at) is some(stop)
      and @riders[index].at == stop.next_for(rider.single.sock, @beat)
  }

  at = @riders[index].at
  stop = @routes.stops.get(at) else return @give_up(index)
  if @is_out_of_time(@riders[index]) { return @give_up(index) }
  next = stop.next_for(@riders[index].single.sock, @beat)
  (@riders[index].from, @riders[index].at) = (at, next)
  if @has_rack_for(@riders[index]) { @visit_rack(index) }
}

// A closed rack turns socks away, but not even that keeps a sock from its waiting twin.
fn Laundry.has_rack_for(self, rider: Rider) -> Bool {
  rack = @racks.get(rider.at) else return false
  not @routes.closed.has(rider.at) or rack.holds_twin_of(rider.single.sock)
}

fn Laundry.give_up(edit self, index: Int) {
  rider = @riders.remove(index)
  @strays.push(Stray { sock: rider.single.sock, from: rider.at, beat: @beat })
}

fn Laundry.visit_rack(edit self, index: Int) {
  claim turn.meets_rack(old self, index, old @riders[index], self)

  Rider { single, at, .. } = @riders[index]
  match @racks[at].meet(single, @beat) {
    :paired(twin) => {
      _ = @riders.remove(index)
      @pairs.push(Pair { waited: twin.single, passed: single, rack: at, beat: @beat })
    }
    :hung => _ = @riders.remove(index)
    :swapped(released) => {
      @riders[index].single = released.single
      @riders[index].release = Release { rack: at, peg: released.peg, beat: @beat }
    }
  }
}

// Changes the belts, forks and racks under the socks. Those whose belt or rack has gone become
// strays.
pub fn Laundry.refit(edit self, take routes: Routes) {
  claim identical(@routes, routes) and @pairs == old @pairs and @poured == old @poured
  claim @load == old @load and @runs_on(routes)
  claim @has_lost_rack
    == (old @has_lost_rack or any stop, _ in old @racks { not routes.racks.has(stop) })

  // Whatever is on a belt or a rack that stays is left alone.
  claim @riders == (old @riders).filter(rider => routes.stops.has(rider.at))
  claim every stop, rack in old @racks {
    if routes.racks.has(stop) { identical(@racks.get(stop), some(rack)) }
  }

  claim if @riders.size == old @riders.size
      and every stop, _ in old @racks { routes.racks.has(stop) } {
    @strays == old @strays
  }

  stops = @racks.keys()
  for at, stop in stops {
    invariant every other: StopId {
      is_down = stops[..at].has(other) and not routes.racks.has(other)
      identical(@racks.get(other), if is_down { none } else { (old @racks).get(other) })
    }

    if not routes.racks.has(stop) { @take_down_rack(stop) }
  }

  for index in reverse 0..@riders.size {
    invariant @riders
      == (old @riders)[..index] + (old @riders)[index..].filter(rider => routes.stops.has(rider.at))

    if not routes.stops.has(@riders[index].at) { @give_up(index) }
  }

  @routes = routes
  @add_racks()
}

// Once the belts are empty, no twin can come for a waiting sock, so it joins the strays.
pub fn Laundry.clear_pegs(edit self) {
  proved require @runs_on(@routes)

  claim identical(@routes, old @routes) and @load == old @load and @poured == old @poured
  claim @runs_on(@routes) and hanging_on(@racks) == 0

  stops = @racks.keys()
  for at, stop in stops {
    invariant every other: StopId {
      @racks.has(other) == (old @racks).has(other)
        and @counts_at(other) == (old self).counts_at(other)
    }

    invariant every other, rack in @racks { rack.waiters.is_empty() or stops[at..].has(other) }

    @empty_rack(stop)
  }

  @racks = in_plan_order(@racks, @routes.racks)
}

// Taking a rack down shuffles the others in their Map. The pegs are cleared in that Map's order,
// which decides the order of the strays, how they tumble when they're tipped back, and so every
// later pair. No rule prefers the plan's order, but it's the one that the racks have always had
// after running dry, and the same play has to go on making the same pairs. world.tests checks that
// it does.
fn in_plan_order(take racks: Map<StopId, Rack>, stops: [StopId]) -> Map<StopId, Rack> {
  proved require every stop, _ in racks { stops.has(stop) }

  claim every stop: StopId { identical(result.get(stop), (old racks).get(stop)) }
  claim paired_on(result) == paired_on(old racks) and hanging_on(result) == hanging_on(old racks)

  var ordered = Map<StopId, Rack>()
  for at, stop in stops {
    invariant every other: StopId {
      (was, is_moved) = ((old racks).get(other), stops[..at].has(other))
      identical(ordered.get(other), if is_moved { was } else { none })
        and identical(racks.get(other), if is_moved { none } else { was })
    }

    invariant paired_on(ordered) + paired_on(racks) == paired_on(old racks)
    invariant hanging_on(ordered) + hanging_on(racks) == hanging_on(old racks)

    if racks.swap_remove(stop) is some(rack) { ordered[stop] = rack }
  }

  ordered
}

// The strays go to the back of the queue, to be poured again. They tumble as they fall, since in
// the same order they would only miss their twins in the same way.
pub fn Laundry.tip_strays_back(edit self) {
  claim @strays.is_empty() and @poured == old @poured - old @strays.size
  claim identical(@routes, old @routes) and @load == old @load
  claim @riders == old @riders and identical(@racks, old @racks)

  var tipped = @strays.map(stray => stray.sock), rng = random.new(@beat)
  rng.shuffle(edit tipped)
  @unpoured = tipped + @unpoured
  @poured -= @strays.size
  @strays.clear()
}

pub fn Laundry.has_run_dry(self) -> Bool { @unpoured.is_empty() and @riders.is_empty() }

fn Laundry.empty_rack(edit self, stop: StopId) {
  (waiters, beat) = (@racks[stop].release_all(), @beat)
  @strays.append(waiters.map(waiter => Stray { sock: waiter.single.sock, from: stop, beat }))
}

fn Laundry.take_down_rack(edit self, stop: StopId) {
  @empty_rack(stop)
  _ = @racks.swap_remove(stop)
  @has_lost_rack = proof_only(true)
}

fn Laundry.add_racks(edit self) {
  claim every stop: StopId {
    @racks.has(stop) == ((old @racks).has(stop) or @routes.racks.has(stop))
  }

  claim every stop, rack in old @racks { identical(@racks.get(stop), some(rack)) }
  claim every stop: StopId { @counts_at(stop) == (old self).counts_at(stop) }

  for stop in @routes.racks {
    if not @racks.has(stop) { @racks[stop] = Rack.new() }
  }
}
