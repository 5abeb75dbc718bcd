// The figures that the page shows.
import ./rules/laundry { belt_capacity }
import ./rules/rack { Rack }
import ./rules/routes { StopId }
import ./rules/sock { Pattern }
import ./world { World }

pub data RackReport { waiting: List<Pattern>, pairs: Int, sightings: Int }

// A load that has run dry can't be paired down to fewer singles than its odd socks.
pub type State = running | jammed | run_dry(odd_socks: Int)

pub data Report {
  state: State = :running,
  pairs: Int = 0,
  singles: Int = 0,
  poured: Int = 0,
  unpoured: Int = 0,
  strays: Int = 0,
  early_percent: Int? = none,
  trend: List<Int> = [],
  racks: Map<StopId, RackReport> = Map(),
}

pub fn Report.on(world: World) -> Report {
  claim 2 * result.pairs + result.singles == result.poured
  claim result.pairs == world.laundry.pairs.size and result.poured == world.laundry.poured

  // The notice that the belts have run dry counts the strays, so there must be no other singles.
  claim if result.state is :run_dry(_) { result.strays == result.singles }

  // Each rack's card has that rack's own counts, and they account for the whole quilt.
  claim every stop: StopId { result.racks.has(stop) == world.laundry.racks.has(stop) }
  claim every stop, rack in result.racks {
    (rack.pairs, rack.sightings) == world.laundry.counts_at(stop)
  }

  claim if world.laundry.has_all_its_racks() {
    result.racks.values().sum(rack => rack.pairs) == result.pairs
  }

  laundry = world.laundry
  Report {
    state: state_of(world),
    pairs: laundry.pairs.size,
    singles: laundry.singles(),
    poured: laundry.poured,
    unpoured: laundry.unpoured.size,
    strays: laundry.strays.size,
    early_percent: world.pace.percent(),
    trend: world.pace.trend(),
    racks: Map.of(laundry.racks.keys(), stop => (stop, RackReport.on(laundry.racks[stop]))),
  }
}

fn state_of(world: World) -> State {
  if world.laundry.has_run_dry() { return :run_dry(world.odd_socks) }
  if world.laundry.riders.size > belt_capacity - 50 { :jammed } else { :running }
}

fn RackReport.on(rack: Rack) -> RackReport {
  waiting = rack.waiters.map(waiter => waiter.pattern())
  RackReport { waiting, pairs: rack.pairs_made, sightings: rack.sightings }
}
