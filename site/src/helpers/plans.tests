// Places, strokes and plans for tests to build on. None of these needs a page.
import random
import shading { Vec2, vec2 }
import ../plan/layouts
import ../plan/plan { Plan }
import ../rules/fork { Fork }
import ../trials/trial { Outcome, Trial }

pub fn to_point(place: (Int, Int)) -> Vec2 { vec2(F32(place.0), F32(place.1)) }

pub fn stroke(places: [(Int, Int)]) -> List<Vec2> { places.map(to_point) }

// The racks of "A few loops", in the plan's order.
pub const starter_racks: List<(Int, Int)> = [
  (54, 11), (104, 82), (126, 75), (140, 50), (159, 28), (120, 121), (120, 106),
]

// The ring's top runs along y = 22, and its foot along y = 106. This hangs from the top.
pub const dip: List<(Int, Int)> = [(100, 22), (100, 60), (130, 60), (130, 22)]

// This leaves the foot of the ring and joins it further back, so its socks never reach the chute.
pub const backward_loop: List<(Int, Int)> = [
  (100, 106), (100, 98), (110, 94), (135, 97), (140, 106),
]

pub fn with_backward_loop(take plan: Plan, fork: Fork) -> Plan {
  _ = plan.add_loop(stroke(backward_loop), fork: fork)
  plan
}

// This bridges the loop for green, teal and blue, at about (108, 35).
pub const bridging_loop: List<(Int, Int)> = [
  (110, 106), (84, 90), (84, 40), (100, 34), (126, 34), (130, 22),
]

// Short and wild strokes make the tightest bends.
pub fn crowded_plan(seed: Int) -> Plan {
  var plan = layouts.bare_ring(), rng = random.new(seed)
  for turn in 0..2500 {
    spots = plan.belts.flat_map(belt => belt.spots)
    var points: List<Vec2> = [spots[rng.below(spots.size)].at]
    for k in 0..rng.below(5) {
      points.push(points[k] + vec2(F32(rng.below(41) - 20), F32(rng.below(41) - 20)))
    }

    if turn % 3 == 0 { points.push(spots[rng.below(spots.size)].at) }
    _ = (if turn % 2 == 0 { plan.add_rack(points[0]) } else { plan.add_loop(points) }) catch _ {}
  }

  plan
}

// A change for a test to generate. A number picks one of whichever stops or racks there are by
// then.
pub type Edit =
  | draw(from: u16, via: List<(u8, u8)>, to: u16)
  | place_rack(u16)
  | close_rack(u8)
  | erase(u16)

pub fn apply(edit plan: Plan, change: Edit) {
  stops = plan.routes().stops.keys()
  match change {
    :draw(from, via, to) => {
      middle = via[..min(via.size, 3)].map(((x, y)) => vec2(60.0 + F32(x) * 0.45, F32(y) / 2.0))
      (start, end) = (plan.spot(stops[from % stops.size]), plan.spot(stops[to % stops.size]))
      _ = plan.add_loop([start.at] + middle + [end.at])
    }
    :place_rack(at) => _ = plan.add_rack(plan.spot(stops[at % stops.size]).at)
    :close_rack(which) => if plan.racks.get(which % 8) is some(rack) {
      plan.set_closed(copy rack, true)
    }
    :erase(at) => plan.erase_loop(stops[at % stops.size])
  }
}

// Runs a whole trial of the plan.
pub fn run_to_end(plan: Plan) -> Outcome {
  var trial = Trial.new(plan), so_far = 0
  loop {
    match trial.advance() {
      :finished(outcome) => return outcome
      :running(percent) => {
        expect so_far <= percent < 100
        so_far = percent
      }
    }
  }
}
