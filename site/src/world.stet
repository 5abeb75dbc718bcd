// The laundry at work: its socks, its plan and its clock. Nothing here needs a GPU.
import ./plan/plan { Plan }
import ./rules/laundry { Laundry, beats_per_second }
import ./rules/load

// `fraction` is how much of the latest beat has passed.
pub type World {
  pub readonly laundry: Laundry,
  pub readonly plan: Plan,
  pub readonly fraction: F64 = 0.0,
}

pub fn World.new(seed: Int, take plan: Plan) -> World {
  World { laundry: Laundry.new(load.new(seed), plan.routes()), plan }
}

pub fn World.run(edit self, seconds: F64) {
  @fraction += seconds * F64(beats_per_second)
  while @fraction >= 1.0 {
    @laundry.step()
    @fraction -= 1.0
  }
}
