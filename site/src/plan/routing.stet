// Turns a plan into the routes that the socks follow.
part of plan

pub fn Plan.routes(self) -> Routes {
  claim @is_mapped_by(result) and result.is_joined_up()

  var stops = Map<StopId, Stop>()
  for index, belt in @belts {
    invariant has_stops_of(@belts[..index], stops)

    for id in belt.first..belt.first + belt.spots.size {
      invariant every other: StopId {
        stops.get(other)
          == if belt.first <= other < id {
            some(Stop { next: belt.after(other) })
          } else {
            stop_on(@belts[..index], other)
          }
      }

      stops[id] = Stop { next: belt.after(id) }
    }

    if belt.source is some(source) {
      stops[source.stop].branch = Branch { fork: source.fork, first: belt.first }
    }
  }

  Routes { stops, racks: @racks, closed: @closed, chute: @chute }
}

// The socks meet exactly the forks that the player set, and wherever they're sent, there's a belt.
pub proof fn routes_are_sound(plan: Plan, routes: Routes, id: StopId) {
  require plan.is_mapped_by(routes)

  claim routes.stops.get(id)?.branch?.fork == plan.fork_at(id)
  claim routes.stops.has(id) == plan.has(id)
  claim if routes.stops.get(id) is some(stop) {
    plan.has(stop.next) and if stop.branch is some(branch) { plan.has(branch.first) }
  }
}

// Whichever way the forks send a sock, if that takes it under a rack, it's to the rack's own stop.
pub proof fn socks_call_at_racks(plan: Plan, routes: Routes, from: StopId, sock: Sock, beat: Int) {
  require plan.is_mapped_by(routes) and routes.stops.has(from)

  spec to = routes.stops[from].next_for(sock, beat)
  claim every rack in routes.racks {
    if goes_under(spot_on(plan.belts, from), spot_on(plan.belts, to), spot_on(plan.belts, rack)) {
      to == rack
    }
  }
}
