// The words in which a plan's claims are written. Nothing here is ever run, and none of it may be
// merged with the code that it describes.
part of plan

spec fn Belt.end(self) -> Int { @first + @spots.size }

pub spec fn Plan.has(self, stop: StopId) -> Bool { @belts.any(belt => belt.has(stop)) }

pub spec fn Plan.fork_at(self, stop: StopId) -> Fork? {
  @belts.first_where(belt => belt.source?.stop == stop)?.source?.fork
}

spec fn Plan.can_fork_at(self, stop: StopId) -> Bool {
  @has(stop) and every belt in @belts { belt.source?.stop != stop }
}

// Whether a sock can go between these stops in one beat, on this belt or by turning on to it.
spec fn Belt.leads(self, from: StopId, to: StopId) -> Bool {
  (@has(from) and to == @after(from)) or (@source?.stop == from and to == @first)
}

spec fn spot_on(belts: [Belt], stop: StopId) -> Spot? {
  belt = try belts.first_where(it => it.has(stop))
  belt.spots[stop - belt.first]
}

spec fn goes_under(from: Spot?, to: Spot?, rack: Spot?) -> Bool {
  opaque

  (from, to, rack) is (some(here), some(next), some(center))
    and here.passes(next, center.at, hall.rack_radius)
}

spec fn calls_at(belts: [Belt], belt: Belt, rack: StopId) -> Bool {
  every from: StopId {
    every to: StopId {
      if belt.leads(from, to) and to != rack {
        not goes_under(spot_on(belts, from), spot_on(belts, to), spot_on(belts, rack))
      }
    }
  }
}

spec fn Belt.falls_with(self, stop: StopId, others: [Belt]) -> Bool {
  source = @source else return false
  @has(stop) or others.any(other => other.has(source.stop) or other.has(@joins))
}

// Each of the earlier plan's forks is as it was, or has gone.
pub spec fn Plan.keeps_forks_of(self, before: Plan) -> Bool {
  every stop: StopId {
    if before.fork_at(stop) is some(was) and @fork_at(stop) is some(now) { now == was }
  }
}

// The closed racks are just those that were closed in the earlier plan, and are still standing.
pub spec fn Plan.keeps_closed_as(self, before: Plan) -> Bool {
  every stop: StopId {
    @closed.has(stop) == (before.closed.has(stop) and @racks.has(stop))
  }
}

// All of the earlier plan's belts are here, with their forks, just as they were.
pub spec fn Plan.builds_on(self, before: Plan) -> Bool {
  @belts.size >= before.belts.size and identical(@belts[..before.belts.size], before.belts[..])
}

// Whether `routes` has just this plan's belts, forks, racks and chute, with the same racks closed.
pub spec fn Plan.is_mapped_by(self, routes: Routes) -> Bool {
  opaque

  routes.racks == @racks
    and routes.closed == @closed
    and routes.chute == @chute
    and has_stops_of(@belts, routes.stops)
}

spec fn has_stops_of(belts: [Belt], stops: Map<StopId, Stop>) -> Bool {
  every id: StopId { stops.get(id) == stop_on(belts, id) }
}

spec fn stop_on(belts: [Belt], id: StopId) -> Stop? {
  belt = try belts.first_where(it => it.has(id))
  next = if id + 1 < belt.end() { id + 1 } else { belt.joins }
  fed = belts.first_where(it => it.source?.stop == id) else return Stop { next }
  Stop { next, branch: Branch { fork: (try fed.source).fork, first: fed.first } }
}
