import shading { vec2 }
import ../looking { with_backward_loop }
import ../plan/layouts
import ../rules/load

pub fn run_to_end(plan: Plan) -> Outcome {
  var trial = Trial.new(plan), so_far = 0
  loop {
    match trial.advance() {
      :finished(outcome) => return outcome
      :running(percent) => {
        expect so_far <= percent < 100
        so_far = percent
      }
    }
  }
}

fn pairs_near(outcome: Outcome, x: Int, y: Int) -> Int? {
  outcome.racks.first_where(rack => (rack.at - vec2(F32(x), F32(y))).length() < 4.0)?.pairs
}

test "a trial of A few loops" {
  set_time_limit(5m)
  outcome = run_to_end(layouts.starter())
  expect (outcome.score, outcome.pairs, outcome.strays) == (16_515, 13_246, 23_508)
  expect outcome.worst_color() == (:pink, 4463)
  expect outcome.worst_stripe() == (:checked, 4204)
  expect outcome.worst_size() == (:large, 11_529)
  expect outcome.misses.size == 192 and outcome.misses.sum(it => it.count) == 50_000 - 16_515
  places = [(54, 11), (104, 82), (126, 75), (140, 50), (159, 28), (120, 121), (120, 106)]
  expect places.filter_map(((x, y)) => pairs_near(outcome, x, y))
    == [2822, 2673, 2264, 2166, 2215, 911, 195]
}

test "a trial of Rainbow is the same, whatever stood on the ring before it" {
  set_time_limit(5m)
  rainbow = layouts.lay_out(:rainbow, layouts.starter())
  outcome = run_to_end(rainbow)
  expect (outcome.score, outcome.pairs, outcome.strays) == (24_528, 19_096, 11_808)
  expect (outcome.worst_color().0, outcome.worst_stripe().0, outcome.worst_size().0)
    == (:blue, :checked, :small)
  expect run_to_end(layouts.lay_out(:rainbow, layouts.lay_out(:bare_ring, rainbow))) == outcome
}

test "if every sock is trapped, every sock misses, and the tie between the colors goes to red" {
  set_time_limit(10m)
  outcome = run_to_end(with_backward_loop(layouts.bare_ring(), :by_size(SockSize.all)))
  expect (outcome.score, outcome.pairs, outcome.strays) == (0, 0, 50_000)
  expect outcome.worst_color() == (:red, 6250)
  expect (outcome.worst_stripe().0, outcome.worst_size().0) == (:checked, :large)
}

// The model notes when each sock is poured and paired, by watching the hall frame by frame.
test "a trial's result is what the hall makes of the opening load, at any frame rate" {
  set_time_limit(5m)
  plan = with_backward_loop(layouts.starter(), :coin)
  var hall = World.new(1, plan), poured_at = Map<Int, Int>(), early = Set<Int>()
  while not hall.laundry.has_run_dry() {
    (waiting, paired) = (hall.laundry.unpoured.size, hall.laundry.pairs.size)
    hall.run(1.0 / 57.0)
    for number in hall.laundry.unpoured.size..waiting { poured_at[number] = hall.laundry.beat }
    for pair in hall.laundry.pairs[paired..] {
      for number in [pair.waited.sock.number, pair.passed.sock.number] {
        if hall.laundry.beat - poured_at[number] <= 360 { early.add(number) }
      }
    }
  }

  outcome = run_to_end(plan)
  expect outcome.score == early.size == 17_501
  expect (outcome.pairs, outcome.strays) == (hall.laundry.pairs.size, hall.laundry.strays.size)
  expect outcome.racks.map(rack => rack.pairs)
    == plan.racks.map(rack => hall.laundry.pairs.count(pair => pair.rack == rack))
  late = load.new(1).filter(sock => not early.has(sock.number))
  expect outcome.misses.all(it => it.count == late.count(sock => sock.pattern == it.pattern))
}
