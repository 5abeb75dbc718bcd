import ./fork { Fork }
import ./load
import ./routes { Branch, Stop }
import ./sock { Color, Pattern }

// A ring of stops 0 to 9, with the chute at 8. A loop of stops 10 to 12 leaves at 2 and joins at 6.
fn ring(fork: Fork = :by_color([]), racks: List<StopId> = [], closed: List<StopId> = []) -> Routes {
  var stops = Map<StopId, Stop>()
  for id in 0..13 { stops[id] = Stop { next: id + 1 } }
  stops[2] = Stop { next: 3, branch: Branch { fork, first: 10 } }
  stops[9] = Stop { next: 0 }
  stops[12] = Stop { next: 6 }
  Routes { stops, racks, closed, chute: 8 }
}

// Plain socks, which are poured in this order.
fn socks(colors: [Color]) -> List<Sock> {
  List
    .filled_by(colors.size, number => Sock {
      number,
      pattern: Pattern { color: colors[number], stripe: :plain, size: :medium },
    })
    .reversed()
}

fn run(edit laundry: Laundry, beats: Int) {
  for _ in 0..beats { laundry.step() }
}

test "three socks are poured at each beat, and every sock moves on by one stop" {
  var laundry = Laundry.new(load.new(1, count: 7), ring())
  run(edit laundry, 4)
  expect laundry.riders.map(rider => rider.at) == [3, 3, 3, 2, 2, 2, 1]
  expect (laundry.poured, laundry.singles(), laundry.unpoured.size) == (7, 7, 0)
}

test "twins meet at a rack, and the odd one waits" {
  var laundry = Laundry.new(socks([:red, :blue, :green, :red, :blue]), ring(racks: [4]))
  run(edit laundry, 10)
  expect laundry.pairs.map(pair => pair.waited.sock.pattern.color).sorted_by(color => Int(color))
    == [:red, :blue]
  expect (laundry.riders.size, laundry.hanging(), laundry.singles()) == (0, 1, 1)
}

test "a sock takes its waiting twin, even if another comes beside it to a full rack" {
  // The first six fill the rack, and yellow has hung the longest when the last two come together.
  last_two = each([Color.yellow, :purple], [Color.purple, :yellow])
  var laundry = Laundry.new(socks(Color.all[..6] + last_two), ring(racks: [4]))
  run(edit laundry, 7)
  expect laundry.pairs.map(pair => pair.waited.sock.pattern.color) == [:yellow]
  expect (laundry.riders.size, laundry.hanging()) == (0, 6)
}

test "a closed rack turns socks away uncounted, and they meet at the next" {
  var laundry = Laundry.new(socks([:red, :blue, :red]), ring(racks: [4, 7], closed: [4]))
  run(edit laundry, 10)
  expect laundry.racks[4] == Rack.new()
  expect laundry.pairs.map(pair => pair.rack) == [7] and laundry.racks[7].sightings == 3
}

test "a sock still takes its twin from a closed rack, which hangs socks again once it's open" {
  var laundry = Laundry.new(socks(Color.all[..6] + [:pink, :red, :red]), ring(racks: [4]))
  run(edit laundry, 6)
  expect (laundry.hanging(), laundry.riders.size) == (6, 3)

  // The first red takes its twin. The second and the pink ride on, though there's now a free peg.
  laundry.refit(ring(racks: [4], closed: [4]))
  run(edit laundry, 25)
  expect laundry.riders.map(rider => rider.single.sock.pattern.color) == [:pink, :red]
  expect (laundry.hanging(), laundry.racks[4].pairs_made, laundry.racks[4].sightings) == (5, 1, 7)

  laundry.refit(ring(racks: [4]))
  run(edit laundry, 6)
  expect laundry.racks[4].waiters[4..].map(waiter => waiter.pattern().color) == [:red, :pink]
  expect laundry.racks[4].sightings == 9
}

test "a fork takes its colors to the rack on its loop, and the others never get there" {
  var laundry = Laundry.new(socks([:red, :blue, :red, :blue]), ring(:by_color([:blue]), [11]))
  run(edit laundry, 30)
  expect laundry.pairs.map(pair => (pair.passed.sock.pattern.color, pair.rack)) == [(:blue, 11)]
  expect laundry.riders.size == 2
}

test "a sock gives up at the chute once it has been out for a minute" {
  var laundry = Laundry.new(socks([:red]), ring())
  run(edit laundry, 729)
  expect laundry.strays.is_empty()
  laundry.step()
  expect laundry.strays.map(stray => stray.from) == [8] and laundry.riders.is_empty()
}

test "a released sock is still timed from when it was poured, and so is the one that displaced it" {
  var laundry = Laundry.new(socks(Color.all[..7]), ring(racks: [4]))
  run(edit laundry, 7)

  // Yellow was poured at beat 1, and was hung first. Purple was poured at beat 3.
  expect laundry.riders.map(rider => (rider.single.sock.pattern.color, rider.single.poured_at))
    == [(:yellow, 1)]
  newest = laundry.racks[4].waiters[5].single
  expect (newest.sock.pattern.color, newest.poured_at) == (:purple, 3)

  // It's at the chute at beat 722, when purple's minute wouldn't be up.
  laundry.refit(ring())
  run(edit laundry, 715)
  expect laundry.riders.is_empty() and laundry.strays[6].beat == 722
}

test "the pouring waits while the belts are full" {
  var laundry = Laundry.new(load.new(1, count: 6100), Routes { ..ring(), chute: -1 })
  run(edit laundry, 2020)
  expect (laundry.riders.size, laundry.unpoured.size) == (6000, 100)
}

test "taking a loop away makes strays of the socks on it and on its rack, and keeps the other racks" {
  var laundry = Laundry.new(
    socks([:blue, :red, :red, :red, :red, :red, :green]),
    ring(:by_color([:blue, :green]), [4, 11]),
  )
  run(edit laundry, 6)
  var routes = ring(racks: [4])
  routes.stops.retain((id, _) => id < 10)
  routes.stops[2] = Stop { next: 3 }
  laundry.refit(routes)
  expect laundry.strays.map(stray => (stray.sock.pattern.color, stray.from))
    == [(:blue, 11), (:green, 10)]
  expect (laundry.racks.keys(), laundry.hanging(), laundry.pairs.size) == ([4], 1, 2)
}

test "strays that are tipped back are poured after the rest of the load" {
  var laundry = Laundry.new(socks([:red, :blue, :green, :pink]), ring())
  laundry.step()
  laundry.give_up(0)
  laundry.tip_strays_back()
  expect laundry.unpoured.map(sock => sock.pattern.color) == [:red, :pink]
  expect laundry.poured == 2
}

test "twins that wait on different racks meet once the pegs are cleared and they're tipped back" {
  var laundry = Laundry.new(socks([:red, :blue, :green, :red]), ring(:by_color([:red]), [4, 11]))
  run(edit laundry, 4)
  laundry.refit(ring(racks: [4, 11]))
  run(edit laundry, 20)
  expect laundry.has_run_dry() and laundry.pairs.is_empty()
  laundry.clear_pegs()
  expect (laundry.hanging(), laundry.strays.size) == (0, 4)
  laundry.tip_strays_back()
  run(edit laundry, 20)
  expect (laundry.pairs.size, laundry.singles()) == (1, 2)
}

// The loop joins the ring before its own fork, so the socks that it takes never get to the chute.
fn trap(fork: Fork, racks: List<StopId> = []) -> Routes {
  var routes = ring(fork, racks)
  routes.stops[12] = Stop { next: 1 }
  routes
}

test "whatever the forks and racks, a sock gives up just when its time is up, and the load ends" (
  fork: Fork,
  is_trap: Bool,
  rack_stops: List<u8>,
) {
  set_time_limit(2m)
  racks = List.filled_by(12, k => k + 1).filter(stop => rack_stops.any(it => it % 32 == stop))
  routes = if is_trap { trap(fork, racks) } else { ring(fork, racks) }
  var laundry = Laundry.new(load.new(3, count: 30), routes)

  // The last sock is poured at beat 10.
  for beat in 1..=10 + 2160 {
    due = laundry.riders.filter(rider => {
      beat - rider.single.poured_at >= if rider.at == 8 { 720 } else { 2160 }
    })

    earlier = laundry.strays.size
    laundry.step()
    expect laundry.strays[earlier..].reversed()
      == due.map(rider => Stray { sock: rider.single.sock, from: rider.at, beat })
  }

  expect laundry.has_run_dry()
}

test "time on a peg counts, but a sock hangs there until it's taken or released" {
  last = each(Color.purple, :yellow)
  var laundry = Laundry.new(socks(Color.all[..6] + [last]), ring(racks: [4]))

  // The last sock is held back until the six on the pegs are out of time.
  run(edit laundry, 3)
  laundry.give_up(6)
  run(edit laundry, 3000)
  expect laundry.hanging() == 6
  laundry.tip_strays_back()
  run(edit laundry, 5)
  expect (laundry.pairs.size, laundry.riders.size) == if last == :yellow { (1, 0) } else { (0, 1) }

  // Purple has released yellow, which goes no further.
  laundry.step()
  expect laundry.strays.map(stray => (stray.sock.pattern.color, stray.from))
    == if last == :yellow { [] } else { [(Color.yellow, 4)] }
}

test "a stray that's tipped back has three minutes again" {
  var laundry = Laundry.new(socks([:red]), trap(:by_color([:red])))
  for _ in 0..2 {
    run(edit laundry, 2160)
    expect laundry.strays.is_empty()
    laundry.step()
    expect laundry.strays.size == 1
    laundry.tip_strays_back()
  }
}

type Move =
  | run(u8)
  | fork(Fork)
  | racks(on_ring: Bool, on_loop: Bool)
  | close(on_ring: Bool, on_loop: Bool)
  | clear_pegs
  | tip_back

// This is proved too, but by way of turn.stet, with which it shares nothing.
test "whatever the player does, no sock misses a beat or rides past a twin" (moves: List<Move>) {
  var laundry = Laundry.new(load.new(3, count: 120), ring(racks: [4, 11]))
  var fork = Fork.coin, racks: List<StopId> = [4, 11], closed = List<StopId>()
  for move in moves {
    match move {
      :run(beats) => for _ in 0..beats % 16 { check_step(edit laundry) }
      :fork(chosen) => fork = chosen
      :racks(on_ring, on_loop) =>
        racks = [4, 11].filter(at => if at == 4 { on_ring } else { on_loop })
      :close(on_ring, on_loop) =>
        closed = [4, 11].filter(at => if at == 4 { on_ring } else { on_loop })
      :clear_pegs => laundry.clear_pegs()
      :tip_back => laundry.tip_strays_back()
    }

    laundry.refit(ring(fork, racks, closed))
    expect Set.of(laundry.racks.keys()) == Set.of(racks)
  }
}

fn check_step(edit laundry: Laundry) {
  before = copy laundry
  laundry.step()
  for rider in before.riders {
    sock = rider.single.sock
    next = before.routes.stops[rider.at].next_for(sock, laundry.beat)
    is_riding = laundry.riders.any(now => now.single.sock == sock and now.at == next)
    is_paired = laundry.pairs.any(
      pair => pair.rack == next and (pair.passed.sock == sock or pair.waited.sock == sock)
    )
    is_hanging = laundry.racks.get(next) is some(rack)
      and rack.waiters.any(waiter => waiter.single.sock == sock)
    may_give_up = rider.at == 8 or laundry.beat - rider.single.poured_at >= 2160
    has_given_up = may_give_up and laundry.strays.any(stray => stray.sock == sock)
    expect is_riding or is_paired or is_hanging or has_given_up

    // A twin that was waiting there is paired, whatever else came in the same beat.
    waiters = before.racks.get(next)?.waiters else continue
    for waiter in waiters.filter(it => it.pattern() == sock.pattern) {
      expect has_given_up or laundry.pairs.any(pair => pair.waited == waiter.single)
    }
  }

  // Every sock that comes to an open rack is shown to it. A closed one hangs none, and counts only
  // those that take a twin.
  for stop, rack in laundry.racks {
    arrivals = before.riders.count(
      rider => before.routes.stops[rider.at].next_for(rider.single.sock, laundry.beat) == stop
    )
    was = before.racks[stop]
    if before.routes.closed.has(stop) {
      taken = laundry.pairs[before.pairs.size..].filter(pair => pair.rack == stop)
      expect rack.waiters
        == was.waiters.filter(it => not taken.any(pair => pair.waited == it.single))
      expect rack.sightings == was.sightings + taken.size
    } else {
      expect rack.sightings == was.sightings + arrivals
    }
  }
}
