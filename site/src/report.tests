import shading { vec2 }
import ./plan/layouts
import ./rules/sock { SockSize }

test "a loop that traps every sock jams the laundry" {
  var plan = layouts.bare_ring()
  backward = [vec2(130.0, 22.0), vec2(130.0, 45.0), vec2(100.0, 45.0), vec2(100.0, 22.0)]
  _ = plan.add_loop(backward, fork: :by_size(SockSize.all))
  var world = World.new(1, plan)
  world.run(150.0)
  expect Report.on(world).state == :running
  world.run(30.0)
  expect Report.on(world).state == :jammed
}

test "when a load has run dry, the pegs are cleared and every single is a stray" {
  var world = World.new(1, layouts.starter(), sock_count: 300)
  world.run(120.0)
  report = Report.on(world)
  expect report.state == :run_dry(world.odd_socks)
  expect report.strays == report.singles == 300 - 2 * report.pairs and report.pairs > 0
}

test "erasing the loop that has the last socks ends the load at once, with every single a stray" {
  var plan = layouts.bare_ring()
  deep = [vec2(100.0, 22.0), vec2(100.0, 80.0), vec2(130.0, 80.0), vec2(130.0, 22.0)]
  _ = plan.add_loop(deep, fork: :by_size(SockSize.all))
  _ = plan.add_rack(vec2(74.0, 44.0))
  var world = World.new(1, plan, sock_count: 12)
  world.run(12.0)
  expect world.laundry.hanging() == 6 and Report.on(world).state == :running

  // No beat follows, since the player has paused.
  plan.erase_loop(plan.belts[1].first)
  world.refit(plan)
  report = Report.on(world)
  expect report.state == :run_dry(world.odd_socks)
  expect report.strays == report.singles >= world.odd_socks
}
