// The laundry at work: its socks, its plan and its clock. Nothing here needs a GPU.
import shading { Vec2 }
import ./pace { Pace }
import ./plan/layouts
import ./plan/plan { Plan }
import ./quilt { Quilt }
import ./rules/laundry { Laundry, beats_per_second }
import ./rules/load
import ./rules/routes { StopId }

// This makes the opening load, which is the page's first and every trial's.
pub const opening_seed = 1

// `fraction` is how much of the latest beat has passed. `places` remembers erased stops too, since
// strays may still be flying from them.
pub type World {
  pub readonly laundry: Laundry,
  pub readonly odd_socks: Int,
  pub readonly plan: Plan,
  pub readonly quilt: Quilt,
  pub readonly pace: Pace = Pace.new(),
  pub readonly fraction: F64 = 0.0,
  places: Map<StopId, Vec2> = Map(),
  just_poured: Int = 0,
}
  // The socks ride the plan's belts, and meet its forks and racks.
  claim @plan.is_mapped_by(@laundry.routes) and @laundry.runs_on(@laundry.routes)
  claim @laundry.routes.is_joined_up()
  // No sock is left waiting for a twin that can't come.
  claim if @laundry.has_run_dry() { @laundry.hanging() == 0 }
  // Whatever the belts and forks, no sock is riding three minutes after the last was poured.
  claim not @laundry.is_overdue()
  claim every method except [refit] { identical(@plan, old @plan) }

pub fn World.new(seed: Int, take plan: Plan, sock_count: Size = load.full_load) -> World {
  claim identical(result.plan, plan) and result.laundry.poured == 0

  socks = load.new(seed, count: sock_count)
  odd_socks = load.count_odd_socks(socks)
  var world = World {
    laundry: Laundry.new(socks, plan.routes()),
    odd_socks,
    plan,
    quilt: Quilt.new(seed),
  }

  world.survey()
  world
}

// The page opens on a laundry that has been running for a while, so there's something everywhere.
pub fn World.opening(take plan: Plan = layouts.starter()) -> World {
  claim identical(result.plan, plan)

  var world = World.new(opening_seed, plan)
  world.run(92.0)
  world
}

pub fn World.run(edit self, seconds: F64) {
  @fraction += seconds * F64(beats_per_second)
  while @fraction >= 1.0 {
    @beat()
    @fraction -= 1.0
  }

  @quilt.make_room(F32(seconds))
}

fn World.beat(edit self) {
  (poured, paired) = (@laundry.poured, @laundry.pairs.size)
  @laundry.step()
  clear_pegs_if_dry(edit @laundry)
  @just_poured = @laundry.poured - poured
  @pace.record(@laundry.beat, @just_poured, @laundry.pairs[paired..])
  for pair in @laundry.pairs[paired..] {
    @quilt.send(pair.passed.sock.pattern, @place_of(pair.rack), pair.beat)
  }

  @quilt.sew(@laundry.beat)
}

fn clear_pegs_if_dry(edit laundry: Laundry) {
  proved require laundry.runs_on(laundry.routes)

  if laundry.has_run_dry() and laundry.hanging() > 0 { laundry.clear_pegs() }
}

// How many socks' room there is at the front of the queue, which closes up as the beat passes.
pub fn World.slack(self) -> F32 { F32(F64(@just_poured) * (1.0 - @fraction)) }

pub fn World.tip_strays_back(edit self) { @laundry.tip_strays_back() }

pub fn World.refit(edit self, take plan: Plan) {
  claim identical(@plan, plan)

  // If the belts and racks all stay, as when a rack is closed or opened, no sock moves.
  claim if identical(plan.belts, old @plan.belts) and plan.racks == old @plan.racks {
    @laundry.riders == old @laundry.riders
      and @laundry.strays == old @laundry.strays
      and every stop: StopId {
        identical(@laundry.racks.get(stop), (old @laundry.racks).get(stop))
      }
  }

  @laundry.refit(plan.routes())
  clear_pegs_if_dry(edit @laundry)
  @plan = plan
  @survey()
}

fn World.survey(edit self) {
  for belt in @plan.belts {
    for k, spot in belt.spots { @places[belt.first + k] = spot.at }
  }
}

pub fn World.place_of(self, stop: StopId) -> Vec2 { @places[stop] }
