// The figures that the page shows.
import ./rules/rack { Rack }
import ./rules/routes { StopId }
import ./rules/sock { Pattern }
import ./world { World }

pub data RackReport { waiting: List<Pattern>, pairs: Int, sightings: Int }

pub data Report {
  pairs: Int = 0,
  singles: Int = 0,
  poured: Int = 0,
  unpoured: Int = 0,
  strays: Int = 0,
  early_percent: Int? = none,
  trend: List<Int> = [],
  racks: Map<StopId, RackReport> = Map(),
}

pub fn Report.on(world: World) -> Report {
  claim 2 * result.pairs + result.singles == result.poured

  laundry = world.laundry
  Report {
    pairs: laundry.pairs.size,
    singles: laundry.singles(),
    poured: laundry.poured,
    unpoured: laundry.unpoured.size,
    strays: laundry.strays.size,
    early_percent: world.pace.percent(),
    trend: world.pace.trend(),
    racks: Map.of(laundry.racks.keys(), stop => (stop, RackReport.on(laundry.racks[stop]))),
  }
}

fn RackReport.on(rack: Rack) -> RackReport {
  waiting = rack.waiters.map(waiter => waiter.pattern())
  RackReport { waiting, pairs: rack.pairs_made, sightings: rack.sightings }
}
