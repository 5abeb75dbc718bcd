// Which patterns can get to each stop, given the forks on the way.
import ../rules/routes { Routes, StopId, intake }
import ../rules/sock { Pattern }

pub fn of(routes: Routes) -> Map<StopId, List<Pattern>> {
  var traffic = Map.of(routes.stops.keys(), stop => (stop, List<Pattern>()))
  for pattern in sock.all_patterns() {
    var to_visit: List<StopId> = [intake]
    while to_visit.pop() is some(id) {
      if traffic[id].last() == pattern { continue }
      traffic[id].push(pattern)
      stop = routes.stops[id]
      for toss in [true, false] { to_visit.push(stop.way_for(pattern, toss)) }
    }
  }

  traffic
}
