import shading { vec2 }
import ./helpers/plans { with_backward_loop }
import ./plan/layouts { Layout }
import ./report { RackReport, Report }
import ./rules/fork { Fork }
import ./rules/sock { SockSize }

// A loop that leaves the ring's top and comes back, with a rack on it and another beside it.
fn two_racks(fork: Fork) -> Plan {
  var plan = layouts.bare_ring()
  _ = plan.add_loop(
    [vec2(100.0, 22.0), vec2(100.0, 45.0), vec2(130.0, 45.0), vec2(130.0, 22.0)],
    fork: fork,
  ) catch _ {
    panic("the loop was refused")
  }

  for point in [vec2(115.0, 45.0), vec2(117.0, 22.0)] {
    _ = plan.add_rack(point) catch _ { panic("the rack was refused") }
  }

  plan
}

fn after(seconds: F64, plan: Plan) -> World {
  var world = World.new(1, plan)
  world.run(seconds)
  world
}

test "a good fork brings twins together earlier than a coin does" {
  by_coin = after(120.0, two_racks(:coin))
  by_stripe = after(120.0, two_racks(:by_stripe([:plain, :banded, :dotted, :candy])))
  expect by_stripe.laundry.pairs.size * 2 > by_coin.laundry.pairs.size * 3
  expect (by_stripe.pace.percent() else 0) > (by_coin.pace.percent() else 100)
}

test "the pace is the share of a batch that was paired within thirty seconds" {
  expect after(30.0, layouts.starter()).pace.percent() is none
  expect after(60.0, layouts.bare_ring()).pace.percent() == 0

  // After 100 seconds, the batch is the 648 socks that were poured from 52 up to 70 seconds.
  world = after(100.0, layouts.starter())
  early = world.laundry.pairs.sum(pair => [pair.waited, pair.passed].count(single => {
    52 * 12 <= single.poured_at < 70 * 12 and pair.beat - single.poured_at <= 360
  }))

  expect world.pace.percent() == early * 100 / 648
  expect world.pace.trend().last() == world.pace.percent()
}

test "a sock that's paired after exactly thirty seconds is early, and a beat later it isn't" {
  (beat, percent) = each((360, 100), (361, 0))
  var pace = Pace.new()
  pair = World.opening().laundry.pairs.first_where(it => it.waited.poured_at == it.passed.poured_at)
    else panic("no twins were poured together")
  pace.record(pair.waited.poured_at, 2, [])
  pace.record(pair.waited.poured_at + beat, 0, [pair])
  pace.record(pair.waited.poured_at + 400, 0, [])
  expect pace.percent() == percent
}

test "every pair is either rolling or in the quilt" {
  world = World.opening()
  expect world.quilt.sewn + world.quilt.rolls.size == world.laundry.pairs.size > 500
}

test "with the strays tipped back often enough, only the odd socks are left, and the quilt has the rest" {
  var world = World.new(5, layouts.starter(), sock_count: 1500)
  for _ in 0..12 {
    world.tip_strays_back()
    while not world.laundry.has_run_dry() { world.run(10.0) }
  }

  world.run(10.0)
  strays = world.laundry.strays
  expect strays.size == world.odd_socks == world.laundry.singles()
  expect Set.of(strays.map(stray => stray.sock.pattern)).size == strays.size
  expect 2 * world.quilt.sewn == 1500 - strays.size
}

// ## The opening load, from its first beat to its last

// Returns the pairs and the strays at the end.
fn run_dry_within(minutes: Int, plan: Plan) -> (Int, Int) {
  var world = World.new(1, plan)
  world.run(F64(minutes) * 60.0)
  report = Report.on(world)
  expect report.state == :run_dry(world.odd_socks)
  (report.pairs, report.strays)
}

test "the opening load runs dry on the menu's layouts" {
  set_time_limit(5m)
  (layout, figures) = each((Layout.starter, (13_246, 23_508)), (Layout.rainbow, (19_096, 11_808)))
  expect run_dry_within(30, layouts.lay_out(layout, layouts.bare_ring())) == figures
}

test "a load runs dry even if a loop keeps one color from the chute" {
  set_time_limit(5m)
  plan = with_backward_loop(layouts.starter(), :by_color([:pink]))
  expect run_dry_within(25, plan) == (14_506, 20_988)
}

test "a loop that traps every sock jams the belts, and they run dry three minutes after the last is poured" {
  set_time_limit(10m)
  var world = World.new(1, with_backward_loop(layouts.bare_ring(), :by_size(SockSize.all)))
  while world.laundry.beat < 2160 { world.beat() }
  expect world.laundry.strays.is_empty() and Report.on(world).state == :jammed
  world.beat()
  expect world.laundry.strays.size == 3 and Report.on(world).state == :jammed

  while not world.laundry.unpoured.is_empty() { world.beat() }
  expect world.laundry.beat == 17_947
  while not world.laundry.has_run_dry() { world.beat() }
  expect (world.laundry.beat, world.laundry.strays.size) == (20_107, 50_000)
}

test "a rack that's closed with socks on its pegs gives them to their twins, and hangs no more" {
  set_time_limit(5m)
  var plan = layouts.starter(), world = World.opening()
  (rack, before) = (plan.racks[0], copy world.laundry)
  plan.set_closed(rack, true)
  world.refit(plan)
  expect (world.laundry.riders, world.laundry.strays) == (before.riders, before.strays)
  expect world.laundry.racks == before.racks

  world.run(30.0 * 60.0)
  taken = world.laundry.pairs[before.pairs.size..].filter(pair => pair.rack == rack)
  expect Set.of(taken.map(pair => pair.waited))
    == Set.of(before.racks[rack].waiters.map(it => it.single))
  expect Report.on(world).racks[rack]
    == RackReport { waiting: [], pairs: 115 + 6, sightings: 946 + 6 }
}

// The order in which the pegs are cleared decides how the strays tumble, and so every later pair.
test "the same play always makes the same pairs, however often the strays are tipped back" {
  var plan = layouts.starter(), world = World.new(1, plan, sock_count: 1500)
  plan.erase_rack(plan.racks[0])
  world.refit(plan)
  var pairs = List<Int>()
  for _ in 0..5 {
    world.tip_strays_back()
    while not world.laundry.has_run_dry() { world.run(10.0) }
    pairs.push(world.laundry.pairs.size)
  }

  expect pairs == [370, 517, 605, 658, 678]
}
