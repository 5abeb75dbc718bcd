// The picture that the GPU draws, and how the page gets on without one.
import shading { Vec2, direction, vec2 }
import test_tabs { BrowserTab, css, open_tab, wait }
import ./helpers/figures { tally }
import ./helpers/picture { color_in_hall, has_hue, is_brass, is_floor, is_rubber, redraw }
import ./helpers/tabs { open_with_gpu }
import ./plan/decks
import ./plan/hall
import ./rules/sock { Color }
import ./scene/basket
import ./scene/belts { Belts }
import ./scene/knit { Cloth }
import ./scene/lens { Lens }
import ./scene/racks
import ./scene/rolls
import ./scene/well
import ./tracking
import ./world { World }

with test_tabs

// The shaders are slow to compile in software, so one picture serves for everything.
test "the first picture shows each kind of thing where the laundry has it" {
  set_time_limit(5m)
  tab = open_with_gpu()
  redraw(tab)
  world = World.opening()
  lens = Lens.on(world, Vec2.zero(), 0.25, 0.0)
  check_belts(tab, world, lens)
  check_racks_and_signs(tab, world, lens)
  check_well(tab, world)
  check_quilt(tab, world, lens)
  check_basket(tab, world, lens)
}

// Looks at the leg of each sock that no later one covers. A few are under a passing pair, or are
// caught on a white stripe.
fn expect_most_show(tab: BrowserTab, cloths: [Cloth]) {
  var looked_for = 0, shown = 0
  for index, cloth in reverse cloths {
    leg = cloth.at + cloth.toward_toe.perpendicular() * (0.3 * knit.half_length(cloth.pattern.size))
    if looked_for == 30 or cloths[index + 1..].any(later => (later.at - leg).length() < 1.6) {
      continue
    }

    looked_for += 1
    if has_hue(color_in_hall(tab, leg), cloth.pattern.color) { shown += 1 }
  }

  expect looked_for >= 15 and shown * 10 >= looked_for * 7
}

fn check_belts(tab: BrowserTab, world: World, lens: Lens) {
  expect is_floor(color_in_hall(tab, vec2(120.0, 96.0)))
  blue_loop = world.plan.belts[3]
  expect blue_loop.spots[26..].any(spot => is_rubber(color_in_hall(tab, spot.at)))
  belts = Belts.new(world.plan)
  expect_most_show(tab, world.laundry.riders.filter_map(rider => belts.cloth_of(rider, lens)))

  // The blue loop crosses itself, and the socks on its bridge are drawn over the bridge.
  deck_of = decks.of(world.plan)
  on_bridge = world.laundry.riders
    .filter(rider => deck_of[rider.at] > 0)
    .filter_map(rider => belts.cloth_of(rider, lens))
  expect on_bridge.count(cloth => has_hue(color_in_hall(tab, cloth.at), :blue)) * 2
    > on_bridge.size
    > 0
}

fn check_racks_and_signs(tab: BrowserTab, world: World, lens: Lens) {
  var hanging = List<Cloth>()
  for stop, rack in world.laundry.racks {
    center = world.place_of(stop)
    hoop = List.filled_by(12, k => color_in_hall(tab, center + direction(F32(k) * 0.52) * 5.15))
    expect hoop.count(is_brass) >= 6

    // A sock that's still swinging up is under the pegs.
    settled = rack.waiters.filter(waiter => waiter.hung_at + 2 <= world.laundry.beat)
    hanging.append(settled.map(waiter => racks.cloth_of(waiter, stop, center, lens)))
  }

  expect_most_show(tab, hanging)

  // A new pair can hide a wheel's hub.
  expect world.plan.racks.count(rack => is_brass(color_in_hall(tab, world.place_of(rack)))) >= 4
  sign = world.plan.belts[1].sign().at
  expect has_hue(color_in_hall(tab, sign + vec2(1.3, 0.0)), :red)
  expect has_hue(color_in_hall(tab, sign - vec2(1.3, 0.0)), :orange)
  stripes = List.filled_by(12, k => world.plan.belts[4].sign().at + direction(F32(k) * 0.52) * 1.5)

  // Navy and cream blur together at this size, but the bare plate has less blue than red.
  expect stripes.map(point => color_in_hall(tab, point)).count(color => color.b > color.r) >= 4
  expect has_hue(color_in_hall(tab, world.plan.belts[5].sign().at - vec2(0.3, 0.0)), :blue)
}

fn check_well(tab: BrowserTab, world: World) {
  first_turn = List.filled_by(60, k => {
    color_in_hall(tab, hall.well + direction(-1.6 - F32(k) * 0.05) * (24.0 - F32(k) * 0.044))
  })

  expect Color.all.all(color => first_turn.any(seen => has_hue(seen, color)))
  (unpoured, front) = (world.laundry.unpoured, F32(world.laundry.unpoured.size) + world.slack())
  top_turn = well.queue(unpoured).filter(sock => 30.0 < front - sock.place < 1900.0)
  expect_most_show(tab, top_turn.map(sock => sock.cloth(front)))
  bottom = color_in_hall(tab, hall.well)
  expect bottom.r + bottom.g + bottom.b < 150
}

fn check_quilt(tab: BrowserTab, world: World, lens: Lens) {
  middle = world.quilt.patches.size / 2
  for square in middle - 6..middle + 6 {
    seen = color_in_hall(tab, world.quilt.place_of(square))
    expect not is_floor(seen) and has_hue(seen, world.quilt.patches[square].pattern.color)
  }

  expect is_floor(color_in_hall(tab, hall.quilt + vec2(28.0, -28.0)))
  expect has_hue(color_in_hall(tab, hall.quilt + vec2(31.0, 0.0)), :orange)
  balls = world.quilt.rolls
    .map(roll => rolls.ball_of(roll, world.quilt, lens))
    .filter(ball => ball.radius > 1.0)
  shown = balls.count(ball => has_hue(color_in_hall(tab, ball.center()), ball.pattern.color))
  expect shown * 10 >= balls.size * 6 > 0
}

fn check_basket(tab: BrowserTab, world: World, lens: Lens) {
  strays = world.laundry.strays
  expect_most_show(
    tab,
    List.filled_by(strays.size, k => basket.cloth_of(strays[k], k, world, lens)),
  )
  weave = List.filled_by(16, k => color_in_hall(tab, hall.basket + direction(F32(k) / 8.0) * 15.0))
  expect weave.all(color => color.r > color.g > color.b and color.r > color.b + 30)
  slide =
    List.filled_by(8, k => color_in_hall(tab, vec2(174.0 + F32(k) * 2.0, 96.1 + F32(k) * 0.1)))
  expect slide.any(color => (color.r - color.b).abs() < 16 and 130 < color.r < 180)
}

test "the camera zooms in on a followed sock, and the spotlight dims all but it" {
  set_time_limit(5m)
  tab = open_with_gpu()
  sock = tracking.sock_near(World.opening(), hall.intake) else panic("the belts are empty")
  tab.click("Follow a sock")
  wait(3s)
  redraw(tab)

  // The ring is 2.8 from the middle of the window, where a unit is now 17 pixels.
  expect has_hue(tab.color_at(css("canvas"), 720.0, 405.0 - 47.6), :green)
    or has_hue(tab.color_at(css("canvas"), 720.0, 405.0 - 47.6), :teal)
  middle = List.filled_by(
    8,
    k => tab.color_at(css("canvas"), 720.0 + 7.0 * F64(k).cos(), 405.0 + 7.0 * F64(k).sin()),
  )
  expect middle.any(color => has_hue(color, sock.pattern.color))
  far_floor = tab.color_at(css("canvas"), 720.0, 70.0)
  expect 110 < far_floor.g < 175
}

test "a browser with no GPU is told what's missing" {
  tab = open_tab("/")
  wait(100ms)
  expect tab.is_visible("This page needs WebGPU.")
}

test "the laundry carries on when the GPU is lost, and is drawn again when it comes back" {
  set_time_limit(5m)
  tab = open_with_gpu()
  tab.set_frame_rate(10)
  tab.lose_gpu(missing_for: 3s)
  tab.click("1×")
  wait(2.5s)
  expect tab.is_visible("This page needs WebGPU.")
  wait(2.5s)
  tab.set_frame_rate(60)
  wait(200ms)
  redraw(tab)
  expect not tab.is_visible("This page needs WebGPU.")
  expect tally(tab).poured > 3312 + 5 * 35
  expect has_hue(color_in_hall(tab, hall.quilt + vec2(31.0, 0.0)), :orange)
}

test "the laundry carries on if the GPU goes and comes back while the tab is hidden" {
  set_time_limit(10m)
  tab = open_with_gpu()
  tab.set_frame_rate(10)
  tab.click("1×")
  tab.hide()
  tab.lose_gpu(missing_for: 1s)
  wait(5s)
  tab.show()
  expect_pouring(tab)
}

// The stages are before the GPU goes, while it's missing, and once it's back.
test "whichever stages of losing the GPU the page sees, the laundry carries on" {
  set_time_limit(10m)
  tab = open_with_gpu()
  tab.set_frame_rate(4)
  tab.click("1×")
  for seen in 0..8 {
    for stage, time in [300ms, 1s, 2s] {
      if (seen >> stage) % 2 == 1 { tab.show() } else { tab.hide() }
      if stage == 1 { tab.lose_gpu(missing_for: 1s) }
      wait(time)
    }

    tab.show()
    expect_pouring(tab)
  }
}

fn expect_pouring(tab: BrowserTab) {
  wait(300ms)
  before = tally(tab).poured
  wait(300ms)
  expect tally(tab).poured != before
}

test "the quilt grows in its frame as the laundry runs" {
  set_time_limit(20m)
  tab = open_with_gpu()
  tab.click("20×")
  wait(12s)
  tab.click("Pause")
  redraw(tab)
  ring = List.filled_by(30, k => color_in_hall(tab, hall.quilt + direction(F32(k)) * 13.0))
  expect ring.count(color => not is_floor(color)) >= 24
}
