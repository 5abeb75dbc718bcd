import ./plan/decks
import ./scene/belts { Belts }
import ./scene/knit
import ./scene/lens { Lens }

test "a sock is found wherever it is" {
  laundry = World.opening().laundry
  (rider, pair) = (laundry.riders[laundry.riders.size - 37], laundry.pairs[5])
  MapEntry { key: stop, value: rack } = laundry.racks.entry_list()[2]
  expect find(laundry, rider.single.sock) == :riding(rider)
  expect find(laundry, rack.waiters[1].single.sock) == :hanging(stop, rack.waiters[1])
  expect find(laundry, pair.waited.sock) == :paired(5)
    and find(laundry, pair.passed.sock) == :paired(5)
  expect find(laundry, laundry.strays[7].sock) == :stray(7)
  expect find(laundry, laundry.unpoured[0]) == :unpoured

  // Three socks are poured at each of a second's twelve beats.
  expect tell(laundry, rider.single.sock) == "It has been looking for its twin for 1 second."
}

// These are the points at which app.tests finds each sock's color in the picture.
test "a tap on any leg that shows picks that sock, at any point in a beat" {
  var world = World.opening()
  world.run(each(0.0, 0.04, 0.08))
  (belts, deck_of) = (Belts.new(world.plan), decks.of(world.plan))
  lens = Lens.on(world, Vec2.zero(), 1.0, 0.0)
  riders = world.laundry.riders
  cloths = riders.map(rider => belts.cloth_of(rider, lens) else panic("a sock isn't drawn"))
  is_raised =
    riders.map(rider => deck_of[rider.at] > 0 or not belts.falling([rider], lens).is_empty())
  var tapped = 0
  for index, cloth in cloths {
    leg = cloth.at + cloth.toward_toe.perpendicular() * (0.3 * knit.half_length(cloth.pattern.size))
    may_be_covered = List.filled_by(cloths.size, other => other).any(other => {
      other != index
        and (other > index or is_raised[other])
        and (cloths[other].at - leg).length() < 1.9
    })

    if may_be_covered { continue }
    expect sock_near(world, leg) == riders[index].single.sock
    tapped += 1
  }

  expect tapped >= 50
}
