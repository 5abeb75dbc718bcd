// A peg rack, where a few socks wait for their twins.
import ./sock { Pattern, Sock }

pub const peg_count = 6

// A sock that has been poured in and has no twin yet. `poured_at` is a beat of the laundry.
pub data Single { sock: Sock, poured_at: Int }

spec fn Single.copies_of(self, sock: Sock) -> Int {
  if @sock == sock { 1 } else { 0 }
}

// `hung_at` is a beat of the laundry, and `peg` counts round the rack from 0.
pub data Waiter { single: Single, peg: Int, hung_at: Int }

pub fn Waiter.pattern(self) -> Pattern { @single.sock.pattern }

// What happened when a sock came to a rack. It took its twin, or it hung on a free peg, or it hung
// in the place of a sock that the rack released.
pub type Meeting = paired(twin: Waiter) | hung | swapped(released: Waiter)

// `sightings` counts the calls that socks have paid it, and `last_seen` has what that count was
// when each pattern last called. A sock calls each time that it passes an open rack, but calls at a
// closed one only to take its twin.
pub type Rack {
  pub readonly waiters: List<Waiter> = [],
  pub readonly sightings: Size = 0,
  pub readonly pairs_made: Int = 0,
  pub readonly last_seen: Map<Pattern, Int> = Map(),
}
  claim @waiters.size <= peg_count
  claim every waiter in @waiters { 0 <= @seen_at(waiter.pattern()) < @sightings }
  // The waiters are in the order in which their patterns were last seen. It follows that twins
  // never hang side by side.
  claim every later in 0..@waiters.size {
    every earlier in 0..later {
      @seen_at(@waiters[earlier].pattern()) < @seen_at(@waiters[later].pattern())
    }
  }

pub fn Rack.new() -> Rack {
  claim result.waiters.is_empty() and result.pairs_made == 0 and result.sightings == 0

  Rack {}
}

// The harm that a rack mustn't do is to keep two twins waiting, each for the other.
pub proof fn never_holds_twins(rack: Rack, earlier: Int, later: Int) {
  require 0 <= earlier < later < rack.waiters.size

  claim not rack.waiters[earlier].single.sock.is_twin_of(rack.waiters[later].single.sock)
}

// It's -1 for a pattern that has never called.
pub fn Rack.seen_at(self, pattern: Pattern) -> Int { @last_seen.get(pattern) else -1 }

pub fn Rack.holds_twin_of(self, sock: Sock) -> Bool {
  @waiters.any(waiter => waiter.single.sock.is_twin_of(sock))
}

pub spec fn Rack.copies_of(self, sock: Sock) -> Int {
  @waiters.count(waiter => waiter.single.sock == sock)
}

pub spec fn Rack.twin_of(self, sock: Sock) -> Waiter? {
  @waiters.first_where(waiter => waiter.single.sock.is_twin_of(sock))
}

// The waiter whose pattern was seen least lately.
pub spec fn Rack.stalest(self) -> Waiter? { @waiters.min_by(waiter => @seen_at(waiter.pattern())) }

pub spec fn Rack.without(self, gone: Waiter) -> [Waiter] {
  @waiters.filter(waiter => waiter != gone)
}

// `single` was hung at this beat, and `others` are all that hang beside it.
pub spec fn Rack.has_hung(self, single: Single, beat: Int, others: [Waiter]) -> Bool {
  newest = @waiters.last() else return false
  @waiters == others + [newest] and newest.single == single and newest.hung_at == beat
}

// The rack remembers this pattern as the latest, and its memory of the others stays as it was.
pub spec fn Rack.has_just_seen(self, pattern: Pattern, before: Rack) -> Bool {
  @seen_at(pattern) == before.sightings
    and @sightings == before.sightings + 1
    and every other: Pattern { other == pattern or @seen_at(other) == before.seen_at(other) }
}

pub fn Rack.meet(edit self, single: Single, beat: Int) -> Meeting {
  // A sock always takes its waiting twin, and takes no other sock.
  claim (result is :paired(_)) == (old self).holds_twin_of(single.sock)
  claim if result is :paired(twin) { twin.single.sock.is_twin_of(single.sock) }

  // Only a full rack releases a sock, and it's the one whose pattern was seen least lately.
  claim (result is :swapped(_)) == (result is not :paired(_) and old @waiters.size == peg_count)
  claim if result is :swapped(released) {
    (old @waiters).has(released) and every waiter in old @waiters {
      (old self).seen_at(released.pattern()) <= (old self).seen_at(waiter.pattern())
    }
  }

  // A sock that takes no twin is hung, and the socks that aren't handed back stay as they were.
  claim match result {
    :paired(twin) =>
      (old self).twin_of(single.sock) == twin and @waiters == (old self).without(twin)
    :hung => @has_hung(single, beat, old @waiters)
    :swapped(released) =>
      (old self).stalest() == released and @has_hung(single, beat, (old self).without(released))
  }

  // Taking one sock leaves the others to be found by their own twins.
  claim if result is :paired(_) {
    every other: Sock {
      other.is_twin_of(single.sock) or @twin_of(other) == (old self).twin_of(other)
    }
  }

  // Every sock that was here, or has just come, is still here or is handed back.
  claim every sock: Sock {
    (old self).copies_of(sock) + single.copies_of(sock)
      == @copies_of(sock) + match result {
        :paired(twin) => twin.single.copies_of(sock) + single.copies_of(sock)
        :hung => 0
        :swapped(released) => released.single.copies_of(sock)
      }
  }

  claim @has_just_seen(single.sock.pattern, old self)
  claim @pairs_made == old @pairs_made + if result is :paired(_) { 1 } else { 0 }

  pattern = single.sock.pattern
  @last_seen[pattern] = @sightings
  @sightings += 1
  if @waiters.find_where(waiter => waiter.pattern() == pattern) is some(at) {
    @pairs_made += 1
    return :paired(@waiters.remove(at))
  }

  if @waiters.size < peg_count {
    @waiters.push(Waiter { single, peg: free_peg(@waiters), hung_at: beat })
    return :hung
  }

  proof filter_all(@waiters[1..], waiter => waiter != @waiters[0])
  released = @waiters.remove(0)
  @waiters.push(Waiter { single, peg: released.peg, hung_at: beat })
  :swapped(released)
}

pub fn Rack.release_all(edit self) -> List<Waiter> { replace(edit @waiters, []) }

fn free_peg(waiters: [Waiter]) -> Int {
  var peg = 0
  while waiters.any(waiter => waiter.peg == peg) { peg += 1 }
  peg
}
