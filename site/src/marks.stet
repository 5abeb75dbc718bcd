// The chalk marks that show what a tool is about to do, and what's selected.
import shading { Vec2 }
import ./editor { Editor }
import ./picking { Part }
import ./plan/hall { belt_radius, rack_radius, sign_radius }
import ./plan/path
import ./plan/plan { Plan }
import ./rules/routes { StopId }

pub type Tone = neutral | ready | refused | white | dark
pub data Mark { at: Vec2, radius: F32, tone: Tone, is_ring: Bool = false }

pub fn of(editor: Editor, pointer: Vec2?) -> List<Mark> {
  var marks = List<Mark>()
  if editor.selection is some(part) { marks.push(around(editor.plan, part, :ready)) }
  if editor.is_drawing() { return marks + of_stroke(editor.plan, editor.stroke) }
  if pointer is some(point) { marks + under_pointer(editor, point) } else { marks }
}

fn around(plan: Plan, part: Part, tone: Tone) -> Mark {
  (at, radius) = match part {
    :fork(stop) => ((plan.loop_from(stop) else panic("the fork has gone")).sign().at, sign_radius)
    :rack(stop) => (plan.spot(stop).at, rack_radius)
  }

  Mark { at, radius: radius + 1.5, tone, is_ring: true }
}

fn under_pointer(editor: Editor, point: Vec2) -> List<Mark> {
  plan = editor.plan
  target = editor.target_at(point)
  match (editor.tool, target) {
    (:erase, :part(:rack(stop))) => [around(plan, :rack(stop), :refused)]
    (:erase, _) => {
      doomed = plan.resting_on(target.loop_in(plan) else return [])
      doomed.flat_map(belt => band(belt.spots.map(spot => spot.at), :refused, 1.2))
    }
    (_, :part(part)) => [around(plan, part, :neutral)]
    (_, :floor) => []
    (:draw, :belt(stop)) => [circle(plan, stop, belt_radius + 1.0, :neutral)]
    (:rack, :belt(stop)) => {
      site = plan.rack_site(point) catch _ { return [circle(plan, stop, rack_radius, :refused)] }
      [circle(plan, site, rack_radius, :ready)]
    }
  }
}

fn circle(plan: Plan, stop: StopId, radius: F32, tone: Tone) -> Mark {
  Mark { at: plan.spot(stop).at, radius, tone, is_ring: true }
}

// The loop as it would be built, or as much of it as there is so far.
fn of_stroke(plan: Plan, stroke: [Vec2]) -> List<Mark> {
  belt = plan.loop_along(stroke) catch refusal {
    start = plan.fork_site(stroke[0]) catch _ {
      return band(path.evenly_spaced(stroke), :refused, 1.2)
    }

    trail = path.follow(plan.spot(start), stroke)
    line = path.evenly_spaced(trail.map(spot => spot.at) + [stroke[stroke.size - 1]])
    is_unfinished = refusal is :ends_off_belt | :too_short and line.all(hall.is_clear)
    return band(line, if is_unfinished { :neutral } else { :refused }, belt_radius)
  }

  band(belt.spots.map(spot => spot.at), :ready, belt_radius)
}

// A stripe of color, with a dotted line down its middle.
fn band(line: [Vec2], tone: Tone, radius: F32) -> List<Mark> {
  dots = line.chunks(3).map(points => Mark { at: points[0], radius: 0.45, tone: :white })
  line.map(at => Mark { at, radius, tone }) + dots
}
