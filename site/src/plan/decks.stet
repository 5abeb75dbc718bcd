// Where belts cross, the newer one goes over the older on a bridge.
import ../rules/routes { StopId }
import ./hall
import ./path { Spot }
import ./plan { Belt, Plan }

pub const deck_count = 4

// Deck 0 is on the floor.
pub type Deck = Int where 0 <= it < deck_count

// A bridge begins this many stops before the belt that it crosses.
const ramp = 3

// A belt's stops can be this far apart and still be side by side without crossing, as on a bend.
const neighborhood = 14

// The deck of each stop.
pub fn of(plan: Plan) -> Map<StopId, Deck> {
  var decks = Map<StopId, Deck>()
  for index, belt in plan.belts {
    (leaving, joining) = (junction_length(plan, belt), belt.spots.size - merge_length(plan, belt))
    var needed = List<Deck>()
    for k in 0..belt.spots.size {
      needed.push(
        if k < leaving {
          decks.get(belt.source?.stop else -1) else 0
        } else if k >= joining {
          decks.get(belt.joins) else 0
        } else {
          max(over_itself(belt, needed), over_older(belt.spots[k], plan.belts[..index], decks))
        }
      )
    }

    for k in 0..needed.size {
      is_at_junction = k < leaving - ramp or k >= joining + ramp
      nearby = needed[max(k - ramp, 0)..min(k + ramp + 1, needed.size)]
      decks[belt.first + k] = if is_at_junction { needed[k] } else { nearby.max() else 0 }
    }
  }

  decks
}

// The deck that a belt's next spot needs, given those of its spots so far.
fn over_itself(belt: Belt, so_far: [Deck]) -> Deck {
  earlier = belt.spots[..max(so_far.size - neighborhood, 0)]
  clearing(belt.spots[so_far.size], earlier, at => so_far[at])
}

fn over_older(spot: Spot, belts: [Belt], decks: Map<StopId, Deck>) -> Deck {
  belts.map(belt => clearing(spot, belt.spots, at => decks[belt.first + at])).max() else 0
}

// The lowest deck on which a spot would clear all of these others.
fn clearing(spot: Spot, others: [Spot], deck_of: fn(Int) -> Deck) -> Deck {
  var lowest: Deck = 0
  for at, other in others {
    if overlap(spot, other) { lowest = max(lowest, min(deck_of(at) + 1, deck_count - 1)) }
  }

  lowest
}

fn overlap(a: Spot, b: Spot) -> Bool {
  (a.at - b.at).length_squared() < (hall.belt_radius * 2.0).powi(2)
}

// How many of a belt's first stops lie on the belt that it leaves.
fn junction_length(plan: Plan, belt: Belt) -> Int {
  source = belt.source else return 0
  run_along(belt.spots, plan.belt_of(source.stop).spots)
}

// How many of its last stops lie on the belt that it joins. The ring joins its own beginning.
fn merge_length(plan: Plan, belt: Belt) -> Int {
  joined = if belt.source is none {
    belt.spots[..belt.spots.size / 2]
  } else {
    plan.belt_of(belt.joins).spots[..]
  }

  run_along(belt.spots.reversed(), joined)
}

fn run_along(spots: [Spot], others: [Spot]) -> Int {
  spots.find_where(spot => not others.any(other => overlap(spot, other))) else spots.size
}
