import shading { vec2 }
import ./plan/layouts
import ./rules/sock { SockSize }

test "a loop that traps every sock jams the laundry" {
  var plan = layouts.bare_ring()
  backward = [vec2(130.0, 22.0), vec2(130.0, 45.0), vec2(100.0, 45.0), vec2(100.0, 22.0)]
  _ = plan.add_loop(backward, fork: :by_size(SockSize.all))
  var world = World.new(1, plan)
  world.run(150.0)
  expect Report.on(world).state == :running
  world.run(30.0)
  expect Report.on(world).state == :jammed
}

test "when a load has run dry, the pegs are cleared and every single is a stray" {
  var world = World.new(1, layouts.starter(), sock_count: 300)
  world.run(120.0)
  report = Report.on(world)
  expect report.state == :run_dry(world.odd_socks)
  expect report.strays == report.singles == 300 - 2 * report.pairs and report.pairs > 0
}
