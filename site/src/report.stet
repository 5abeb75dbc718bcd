// The figures that the page shows.
import ./world { World }

pub data Report {
  pairs: Int = 0,
  singles: Int = 0,
  poured: Int = 0,
  unpoured: Int = 0,
  strays: Int = 0,
  early_percent: Int? = none,
  trend: List<Int> = [],
}

pub fn Report.on(world: World) -> Report {
  claim 2 * result.pairs + result.singles == result.poured

  laundry = world.laundry
  Report {
    pairs: laundry.pairs.size,
    singles: laundry.singles(),
    poured: laundry.poured,
    unpoured: laundry.unpoured.size,
    strays: laundry.strays.size,
    early_percent: world.pace.percent(),
    trend: world.pace.trend(),
  }
}
