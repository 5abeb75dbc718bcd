// The plans that come with the laundry.
import math { tau }
import shading { Vec2, direction, vec2 }
import ../rules/fork { Fork }
import ../rules/sock { Color }
import ./hall
import ./plan { Plan }

const ring_center: Vec2 = vec2(120.0, 64.0)
const ring_corner: Vec2 = vec2(24.0, 20.0)
const corner_radius: F32 = 22.0
const chute: Vec2 = vec2(163.0, 96.0)

// The ring comes up out of the well, and then goes round clockwise for ever.
pub fn bare_ring() -> Plan {
  entry = ring_center - vec2(ring_corner.x + corner_radius, 12.0)
  var points: List<Vec2> = [hall.intake]
  bend = hall.intake.y - entry.y
  points.append(quarter_circle(entry - vec2(bend, 0.0), bend, 0).reversed())

  for quarter, side in [vec2(-1.0, -1.0), vec2(1.0, -1.0), vec2(1.0, 1.0), vec2(-1.0, 1.0)] {
    points.append(quarter_circle(ring_center + ring_corner.times(side), corner_radius, quarter + 2))
  }

  Plan.new(points + [entry], chute)
}

// Quarters are counted clockwise, from 0 at the lower right.
fn quarter_circle(center: Vec2, radius: F32, quarter: Int) -> List<Vec2> {
  List.filled_by(17, k => center + direction((F32(quarter) + F32(k) / 16.0) * tau / 4.0) * radius)
}

pub table Layout | label: Str {
  starter        | "A few loops"
  rainbow        | "Rainbow"
  bare_ring      | "Bare ring"
}

// How to draw one of a layout's loops, and the places of the racks that it serves.
data Recipe { fork: Fork, stroke: List<(Int, Int)>, racks: List<(Int, Int)> }

// A few loops to begin with, which leave plenty to improve.
const starter_recipes: List<Recipe> = [
  Recipe {
    fork: :by_color([:red, :orange]),
    stroke: [(74, 42), (60, 42), (48, 34), (47, 18), (60, 7), (78, 7), (90, 13), (98, 22)],
    racks: [(54, 11)],
  },
  Recipe {
    fork: :by_color([:green, :teal, :blue]),
    stroke: [
      (112, 22), (111, 36), (97, 47), (91, 62), (97, 78), (114, 87), (136, 87), (152, 78),
      (166, 76),
    ],
    racks: [(104, 82)],
  },
  Recipe {
    fork: :by_color([:blue]),
    stroke: [
      (93, 56), (110, 60), (124, 57), (127, 44), (118, 39), (110, 46), (112, 64), (124, 75),
      (138, 76), (146, 82),
    ],
    racks: [(126, 75)],
  },
  Recipe {
    fork: :by_stripe([:banded, :zigzag, :dotted, :candy]),
    stroke: [(136, 22), (138, 36), (139, 52), (149, 60), (166, 58)],
    racks: [(140, 50), (159, 28)],
  },
  Recipe {
    fork: :by_size([:small]),
    stroke: [(146, 106), (140, 119), (120, 121), (104, 119), (96, 106)],
    racks: [(120, 121), (120, 106)],
  },
]

pub fn starter() -> Plan { lay_out(:starter, bare_ring()) }

// Takes down all that's on the ring, and builds the layout there.
pub fn lay_out(layout: Layout, take plan: Plan) -> Plan {
  plan.strip()
  recipes = match layout {
    :starter => starter_recipes
    :rainbow => rainbow_recipes()
    :bare_ring => []
  }

  _ = {
    for recipe in recipes {
      _ = plan.add_loop(recipe.stroke.map(point_of), fork: recipe.fork)
    }

    for rack in recipes.flat_map(recipe => recipe.racks) { _ = plan.add_rack(point_of(rack)) }
  } catch refusal {
    panic("the layout doesn't fit: {refusal.message}")
  }

  plan
}

fn point_of(pair: (Int, Int)) -> Vec2 { vec2(F32(pair.0), F32(pair.1)) }

// Each color has an arc of its own, inside the one before, and pink is all that's left on the ring.
// Red's arc ends on orange's, so they're built from the inside out.
fn rainbow_recipes() -> List<Recipe> {
  starts: List<(Int, Int)> = [
    (74, 46), (81, 28), (94, 22), (105, 22), (116, 22), (127, 22), (138, 22),
  ]
  var recipes = List<Recipe>()
  for k, start in reverse starts {
    (left, bottom, bend) = (84 + k * 9, 95 - k * 9, 26 - k * 3)
    var stroke: List<(Int, Int)> = [start, (left, start.1 + 9), (left, bottom - bend)]
    stroke.extend([(left + bend * 3 / 10, bottom - bend * 3 / 10), (left + bend, bottom)])
    stroke.extend(
      if k == 0 { [(134, bottom), (150, bottom - 9)] } else { [(150, bottom), (166, bottom)] }
    )
    rack = if k % 2 == 0 { (left + bend + 3, bottom) } else { (left, bottom - bend - 2) }
    recipes.push(Recipe { fork: :by_color([Color.all[k]]), stroke, racks: [rack] })
  }

  recipes[0].racks.push((159, 28))
  recipes
}
