// Finding a plan's belts, stops and forks.
part of plan

// Which of these belts has the stop.
pub fn index_of_belt(belts: [Belt], stop: StopId) -> Int {
  belts.find_where(belt => belt.has(stop)) else panic("no belt has that stop")
}

pub fn Plan.belt_of(self, stop: StopId) -> read Belt { @belts[index_of_belt(@belts, stop)] }

fn Plan.has_stop(self, stop: StopId) -> Bool { @belts.any(belt => belt.has(stop)) }

pub fn Plan.spot(self, stop: StopId) -> Spot { spot_among(@belts, stop) }

fn spot_among(belts: [Belt], stop: StopId) -> Spot {
  claim identical(spot_on(belts, stop), some(result))

  belt = belts[index_of_belt(belts, stop)]
  belt.spots[stop - belt.first]
}

fn Plan.distance(self, stop: StopId, point: Vec2) -> F32 { (@spot(stop).at - point).length() }

fn Plan.gap(self, stop: StopId, other: StopId) -> F32 { @distance(stop, @spot(other).at) }

fn Plan.after(self, stop: StopId) -> StopId { @belt_of(stop).after(stop) }

fn Plan.stops_from(self, first: StopId, count: Int) -> List<StopId> {
  claim if @has(first) {
    every stop in result { @has(stop) }
  }

  var stops: List<StopId> = [first]
  for k in 1..count { stops.push(@after(stops[k - 1])) }
  stops
}

pub fn Plan.stop_near(self, point: Vec2) -> StopId? {
  claim if result is some(stop) { @has(stop) }

  stops = @belts.map(belt => belt.first + nearest(belt.spots, point))
  stops.filter(stop => @distance(stop, point) < reach).min_by(stop => @distance(stop, point))
}

fn nearest(spots: [Spot], point: Vec2) -> Int {
  claim spots.is_empty() or 0 <= result < spots.size

  var best = 0
  for index, spot in spots {
    if (spot.at - point).length_squared() < (spots[best].at - point).length_squared() {
      best = index
    }
  }

  best
}

pub fn Plan.forks(self) -> List<Source> { @belts.filter_map(belt => belt.source) }

// The loop whose fork is at this stop.
pub fn Plan.loop_from(self, stop: StopId) -> read Belt? {
  @belts.get(try @belts.find_where(belt => belt.source?.stop == stop))
}
