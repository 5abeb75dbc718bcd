// Finds one sock among the fifty thousand, and says how it's getting on.
import shading { Vec2 }
import ./rules/laundry { Laundry, Rider, beats_per_second }
import ./rules/rack { Waiter }
import ./rules/routes { StopId }
import ./rules/sock { Sock }
import ./scene/belts { Belts }
import ./scene/lens { Lens }
import ./world { World }

// An index is into the laundry's pairs or strays.
pub type Whereabouts =
  | riding(Rider)
  | hanging(StopId, Waiter)
  | paired(index: Int)
  | stray(index: Int)
  | unpoured

pub fn find(laundry: Laundry, sock: Sock) -> Whereabouts {
  if laundry.riders.first_where(it => it.single.sock == sock) is some(rider) {
    return :riding(rider)
  }

  for stop, rack in laundry.racks {
    if rack.waiters.first_where(it => it.single.sock == sock) is some(waiter) {
      return :hanging(stop, waiter)
    }
  }

  pair = laundry.pairs.find_last_where(it => it.waited.sock == sock or it.passed.sock == sock)
  if pair is some(index) { return :paired(index) }
  :stray(laundry.strays.find_last_where(it => it.sock == sock) else return :unpoured)
}

// The sock on a belt that the picture shows at this point, or else the nearest one.
pub fn sock_near(world: World, point: Vec2) -> Sock? {
  lens = Lens.on(world, Vec2.zero(), 1.0, 0.0)
  Belts.new(world.plan).rider_near(world.laundry.riders, lens, point)?.single.sock
}

pub fn tell(laundry: Laundry, sock: Sock) -> Text {
  match find(laundry, sock) {
    :riding(rider) =>
      "It has been looking for its twin for {time_between(rider.single.poured_at, laundry.beat)}."
    :hanging(_, _) => "It's waiting on a peg."
    :paired(index) => {
      pair = laundry.pairs[index]
      single = if pair.waited.sock == sock { pair.waited } else { pair.passed }
      "It found its twin after {time_between(single.poured_at, pair.beat)}!"
    }
    :stray(_) => "It has ended up among the strays."
    :unpoured => "It's back in the well, waiting for another try."
  }
}

fn time_between(from: Int, to: Int) -> Text {
  ((to - from) / beats_per_second).with_noun("second", "seconds")
}
