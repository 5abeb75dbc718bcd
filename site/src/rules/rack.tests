import ./sock { Color }

fn single(color: Color, number: Int = 0) -> Single {
  pattern = Pattern { color, stripe: :plain, size: :medium }
  Single { sock: Sock { number, pattern }, poured_at: 0 }
}

fn rack_after(colors: [Color]) -> Rack {
  var rack = Rack.new()
  for number, color in colors { _ = rack.meet(single(color, number), number) }
  rack
}

fn colors_on(rack: Rack) -> List<Color> { rack.waiters.map(waiter => waiter.pattern().color) }

test "a sock takes its twin, and leaves the others hanging" {
  var rack = rack_after([:red, :green, :blue])
  :paired(twin) = rack.meet(single(:green, 9), 9) else panic("they weren't paired")
  expect twin.single == single(:green, 1)
  expect colors_on(rack) == [:red, :blue]
  expect rack.pairs_made == 1
}

test "socks that differ only in stripe or size aren't paired" {
  var rack = rack_after([:red]), striped = single(:red), large = single(:red)
  striped.sock.pattern.stripe = :banded
  large.sock.pattern.size = :large
  expect rack.meet(striped, 1) == :hung
  expect rack.meet(large, 2) == :hung
}

test "a pattern that comes back is kept longer than one that was first seen after it" {
  var rack = rack_after([:red, :orange, :red, :red, :yellow, :green, :teal, :blue])
  :swapped(released) = rack.meet(single(:pink), 9) else panic("nothing was released")
  expect released.pattern().color == :orange
  expect colors_on(rack) == [:red, :yellow, :green, :teal, :blue, :pink]
}

test "a rack agrees with a model that searches the whole history" (colors: List<Color>) {
  var rack = Rack.new(), hanging = Set<Color>()
  for beat, color in Color.all + colors {
    history = (Color.all + colors)[..beat]
    meeting = rack.meet(single(color, beat), beat)
    if hanging.has(color) {
      expect meeting is :paired(_)
      _ = hanging.swap_remove(color)
    } else {
      if hanging.size == 6 {
        stalest = Color.all
          .filter(other => hanging.has(other))
          .min_by(other => history.find_last_where(seen => seen == other) else -1)
        expect meeting is :swapped(released) and released.pattern().color == stalest
        _ = hanging.swap_remove(stalest else color)
      }

      hanging.add(color)
    }

    expect Set.of(colors_on(rack)) == hanging
    expect Set.of(rack.waiters.map(waiter => waiter.peg)).size == hanging.size
    expect rack.waiters.all(waiter => 0 <= waiter.peg < 6)
  }
}
