// The laundry at work: its socks, its plan and its clock. Nothing here needs a GPU.
import ./plan/plan { Plan }
import ./rules/laundry { Laundry, beats_per_second }
import ./rules/load

// `fraction` is how much of the latest beat has passed.
pub type World {
  pub readonly laundry: Laundry,
  pub readonly plan: Plan,
  pub readonly fraction: F64 = 0.0,
  just_poured: Int = 0,
}

pub fn World.new(seed: Int, take plan: Plan) -> World {
  World { laundry: Laundry.new(load.new(seed), plan.routes()), plan }
}

pub fn World.run(edit self, seconds: F64) {
  @fraction += seconds * F64(beats_per_second)
  while @fraction >= 1.0 {
    before = @laundry.poured
    @laundry.step()
    @just_poured = @laundry.poured - before
    @fraction -= 1.0
  }
}

// How many socks' room there is at the front of the queue, which closes up as the beat passes.
pub fn World.slack(self) -> F32 { F32(F64(@just_poured) * (1.0 - @fraction)) }
