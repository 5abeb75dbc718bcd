import ./fork { Fork }
import ./load
import ./routes { Branch, Stop }
import ./sock { Color, Pattern }

// A ring of stops 0 to 9, with the chute at 8. A loop of stops 10 to 12 leaves at 2 and joins at 6.
fn ring(fork: Fork = :by_color([]), racks: List<StopId> = []) -> Routes {
  var stops = Map<StopId, Stop>()
  for id in 0..13 { stops[id] = Stop { next: id + 1 } }
  stops[2] = Stop { next: 3, branch: Branch { fork, first: 10 } }
  stops[9] = Stop { next: 0 }
  stops[12] = Stop { next: 6 }
  Routes { stops, racks, chute: 8 }
}

// Plain socks, which are poured in this order.
fn socks(colors: [Color]) -> List<Sock> {
  List
    .filled_by(colors.size, number => Sock {
      number,
      pattern: Pattern { color: colors[number], stripe: :plain, size: :medium },
    })
    .reversed()
}

fn run(edit laundry: Laundry, beats: Int) {
  for _ in 0..beats { laundry.step() }
}

test "three socks are poured at each beat, and every sock moves on by one stop" {
  var laundry = Laundry.new(load.new(1, count: 7), ring())
  run(edit laundry, 4)
  expect laundry.riders.map(rider => rider.at) == [3, 3, 3, 2, 2, 2, 1]
  expect (laundry.poured, laundry.singles(), laundry.unpoured.size) == (7, 7, 0)
}

test "twins meet at a rack, and the odd one waits" {
  var laundry = Laundry.new(socks([:red, :blue, :green, :red, :blue]), ring(racks: [4]))
  run(edit laundry, 10)
  expect laundry.pairs.map(pair => pair.waited.sock.pattern.color).sorted_by(color => Int(color))
    == [:red, :blue]
  expect (laundry.riders.size, laundry.hanging(), laundry.singles()) == (0, 1, 1)
}

test "a fork takes its colors to the rack on its loop, and the others never get there" {
  var laundry = Laundry.new(socks([:red, :blue, :red, :blue]), ring(:by_color([:blue]), [11]))
  run(edit laundry, 30)
  expect laundry.pairs.map(pair => (pair.passed.sock.pattern.color, pair.rack)) == [(:blue, 11)]
  expect laundry.riders.size == 2
}

test "a sock gives up at the chute once it has been out for a minute" {
  var laundry = Laundry.new(socks([:red]), ring())
  run(edit laundry, 729)
  expect laundry.strays.is_empty()
  laundry.step()
  expect laundry.strays.map(stray => stray.from) == [8] and laundry.riders.is_empty()
}

test "the pouring waits while the belts are full" {
  var laundry = Laundry.new(load.new(1, count: 6100), Routes { ..ring(), chute: -1 })
  run(edit laundry, 2020)
  expect (laundry.riders.size, laundry.unpoured.size) == (6000, 100)
}
