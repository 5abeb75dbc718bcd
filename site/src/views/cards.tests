import shading { Vec2, vec2 }
import test_tabs { css, wait }
import ../helpers/controls { choose_layout }
import ../helpers/figures { labels }
import ../helpers/hands { drag_through, tap_in_hall }
import ../helpers/tabs { open_paused }
import ../plan/layouts
import ../scene/belts { Belts }
import ../scene/lens { Lens }
import ../tracking
import ../world { World }

with test_tabs

test "a new loop's fork tosses a coin until it's given a pattern" {
  tab = open_paused()
  drag_through(tab, [(130, 106), (130, 94), (88, 94), (74, 76)])
  tab.pointer_up()
  expect tab.texts(css(".panel [aria-pressed=true]")) == ["Coin"]

  // The small socks have turned off before they get here.
  tab.click("Size")
  expect tab.texts(css(".panel [aria-pressed=true]")) == ["Size", "medium"]
  expect tab.texts(css(".absent")) == ["small"]
  tab.click("Stripe")
  tab.click("zigzag")
  tab.click("candy")
  tab.click("plain")
  expect tab.texts(css(".choices [aria-pressed=true]")) == ["banded", "pinstriped", "candy"]
  expect tab.texts(css(".panel p")) == ["Patterns: 48 turn off, and 80 go straight on."]
  tab.click("Close")
  expect tab.texts(css(".panel h2")) == ["Every sock has a twin"]
}

test "changing a fork changes what comes to the rack on its loop" {
  tab = open_paused()
  starter = layouts.starter()
  tap_in_hall(tab, starter.belts[1].sign().at)
  for color in ["red", "orange", "purple"] { tab.click(color) }
  tab.click("20×")
  wait(1s)
  tab.click("Pause")
  tap_in_hall(tab, starter.spot(starter.racks[0]).at)
  expect tab.texts(css(".panel p"))[0]
    == "24 patterns can come to its 6 pegs. The fewer, the better."
  expect tab.count(css(".pegs li")) == tab.count(css(".pegs li[aria-label*=purple]")) > 0
}

test "a card changes only its own fork, and pressing the current sorting changes nothing" {
  tab = open_paused()
  signs = layouts.starter().belts.map(belt => belt.sign().at)
  tap_in_hall(tab, signs[2])
  for button in ["teal", "Color"] { tab.click(button) }
  for (belt, pressed) in [
    (2, "Color green blue"),
    (3, "Color blue"),
    (4, "Stripe banded zigzag dotted candy"),
    (5, "Size small"),
    (1, "Color red orange"),
  ] {
    tap_in_hall(tab, signs[belt])
    expect tab.texts(css(".panel [aria-pressed=true]")).join(" ") == pressed
  }
}

test "a rack's card lists its waiting socks and its takings" {
  tab = open_paused()
  world = World.opening()
  rack = world.laundry.racks[world.plan.racks[2]]
  tap_in_hall(tab, world.place_of(world.plan.racks[2]))
  expect tab.attribute(css(".pegs li:first-child"), "aria-label")
    == rack.waiters[0].pattern().describe()
  expect tab.texts(css(".panel p"))[1]
    == "It has made {rack.pairs_made} pairs from {rack.sightings} socks."
}

test "the sock that's followed is the one that was tapped, and not one beside it" {
  tab = open_paused()
  world = World.opening()

  // The newest sock at a stop lies on top of the others.
  rider = world.laundry.riders.last_where(it => it.at == 30) else panic("the stop is empty")
  cloth = Belts.new(world.plan).cloth_of(rider, Lens.on(world, Vec2.zero(), 1.0, 0.0))
  tap_in_hall(tab, cloth?.at else panic("it isn't drawn"))
  wait(200ms)
  expect tab.texts(css(".portrait")) == ["A {rider.single.sock.pattern.describe()}"]
}

test "a tapped sock is followed until it finds its twin or gives up" {
  tab = open_paused()
  var world = World.opening()
  point = world.place_of(world.plan.belts[3].first + 20)
  sock = tracking.sock_near(world, point) else panic("the belts are empty")
  tap_in_hall(tab, point)
  wait(200ms)
  expect tab.texts(css(".portrait")) == ["A {sock.pattern.describe()}"]
  expect tab.is_visible(tracking.tell(world.laundry, sock))

  tab.click("20×")
  wait(6s)
  world.run(120.0)
  expect tracking.find(world.laundry, sock) is :paired(_) | :stray(_)
  expect tab.is_visible(tracking.tell(world.laundry, sock))
}

test "a followed sock's card goes with it to the strays, and back to the well" {
  set_time_limit(2m)
  tab = open_paused()
  tap_in_hall(tab, vec2(78.0, 7.0))
  wait(300ms)
  choose_layout(tab, "Bare ring")
  wait(300ms)
  expect labels(tab).strays == 939 and tab.is_visible("It has ended up among the strays.")

  tab.click("Tip back")
  wait(300ms)
  expect tab.is_visible("It's back in the well, waiting for another try.")
  expect labels(tab).unpoured == 47_627
  expect tab.texts(css(".equation")) == ["2 × 609 pairs + 1,155 singles = 2,373 poured in"]
}

test "a rack that's tapped on a merge stands past it, and both belts' patterns come to it" {
  tab = open_paused()
  tab.click("Place a rack")
  tap_in_hall(tab, vec2(166.0, 62.0))
  wait(200ms)
  expect tab.texts(css(".panel p"))[0]
    == "120 patterns can come to its 6 pegs. The fewer, the better."
}
