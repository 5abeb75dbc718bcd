import ../helpers/plans { run_to_end, starter_racks, stroke, to_point, with_backward_loop }
import ../plan/layouts
import ../rules/fork { Fork }
import ../rules/load
import ./rosette

fn pairs_near(outcome: Outcome, place: (Int, Int)) -> Int? {
  outcome.racks.first_where(rack => (rack.at - to_point(place)).length() < 4.0)?.pairs
}

test "a trial of A few loops" {
  set_time_limit(5m)
  outcome = run_to_end(layouts.starter())
  expect (outcome.score, outcome.pairs, outcome.strays) == (16_515, 13_246, 23_508)
  expect outcome.worst_color() == (:pink, 4463)
  expect outcome.worst_stripe() == (:checked, 4204)
  expect outcome.worst_size() == (:large, 11_529)
  expect outcome.misses.size == 192 and outcome.misses.sum(it => it.count) == 50_000 - 16_515
  expect starter_racks.filter_map(place => pairs_near(outcome, place))
    == [2822, 2673, 2264, 2166, 2215, 911, 195]
}

test "a trial runs with the closed racks closed, and scores what it would without them" {
  set_time_limit(5m)
  (which, score) = each((0, 15_820), (6, 16_239))
  var closed = layouts.starter(), erased = layouts.starter()
  closed.set_closed(closed.racks[which], true)
  erased.erase_rack(erased.racks[which])
  var outcome = run_to_end(closed)
  expect outcome.score == score and outcome.racks.remove(which).pairs == 0
  expect outcome == run_to_end(erased)
}

test "a trial of Rainbow is the same, whatever stood on the ring before it" {
  set_time_limit(5m)
  rainbow = layouts.lay_out(:rainbow, layouts.starter())
  outcome = run_to_end(rainbow)
  expect (outcome.score, outcome.pairs, outcome.strays) == (24_528, 19_096, 11_808)
  expect (outcome.worst_color().0, outcome.worst_stripe().0, outcome.worst_size().0)
    == (:blue, :checked, :small)
  expect run_to_end(layouts.lay_out(:rainbow, layouts.lay_out(:bare_ring, rainbow))) == outcome
}

test "if every sock is trapped, every sock misses, and the tie between the colors goes to red" {
  set_time_limit(10m)
  outcome = run_to_end(with_backward_loop(layouts.bare_ring(), :by_size(SockSize.all)))
  expect (outcome.score, outcome.pairs, outcome.strays) == (0, 0, 50_000)
  expect outcome.worst_color() == (:red, 6250)
  expect (outcome.worst_stripe().0, outcome.worst_size().0) == (:checked, :large)
}

// The model notes when each sock is poured and paired, by watching the hall frame by frame.
test "a trial's result is what the hall makes of the opening load, at any frame rate" {
  set_time_limit(5m)
  plan = with_backward_loop(layouts.starter(), :coin)
  var hall = World.new(1, plan), poured_at = Map<Int, Int>(), early = Set<Int>()
  while not hall.laundry.has_run_dry() {
    (waiting, paired) = (hall.laundry.unpoured.size, hall.laundry.pairs.size)
    hall.run(1.0 / 57.0)
    for number in hall.laundry.unpoured.size..waiting { poured_at[number] = hall.laundry.beat }
    for pair in hall.laundry.pairs[paired..] {
      for number in [pair.waited.sock.number, pair.passed.sock.number] {
        if hall.laundry.beat - poured_at[number] <= 360 { early.add(number) }
      }
    }
  }

  outcome = run_to_end(plan)
  expect outcome.score == early.size == 17_501
  expect (outcome.pairs, outcome.strays) == (hall.laundry.pairs.size, hall.laundry.strays.size)
  expect outcome.racks.map(rack => rack.pairs)
    == plan.racks.map(rack => hall.laundry.pairs.count(pair => pair.rack == rack))
  late = load.new(1).filter(sock => not early.has(sock.number))
  expect outcome.misses.all(it => it.count == late.count(sock => sock.pattern == it.pattern))
}

const four_stripes = Fork.by_stripe([:plain, :banded, :pinstriped, :zigzag])

// These divide the socks by color, and then by size or stripe, so that each rack has 8 or 12
// patterns.
const golden_loops: List<(Fork, List<(Int, Int)>)> = [
  (:by_color([:red, :orange, :yellow, :green]), [(57, 71), (102, 21), (161, 98)]),
  (:by_color([:red, :orange]), [(64, 64), (44, 2), (166, 76)]),
  (:by_color([:red]), [(61, 51), (146, 1), (166, 70)]),
  (:by_size([:small]), [(69, 44), (69, 10), (117, 18)]),
  (:by_size([:medium]), [(78, 41), (95, 54), (135, 8)]),
  (four_stripes, [(58, 45), (30, 63), (59, 9)]),
  (:by_color([:yellow]), [(69, 58), (111, 88), (141, 106)]),
  (:by_size([:small]), [(80, 63), (103, 50), (131, 96)]),
  (:by_size([:medium]), [(85, 69), (113, 54), (120, 93)]),
  (four_stripes, [(75, 51), (58, 22), (107, 27)]),
  (:by_color([:teal, :blue]), [(68, 65), (122, 106), (166, 69)]),
  (:by_color([:teal]), [(79, 68), (54, 139), (166, 63)]),
  (:by_size([:small]), [(75, 83), (89, 96), (60, 123)]),
  (:by_size([:medium]), [(71, 91), (87, 120), (57, 135)]),
  (four_stripes, [(87, 80), (107, 74), (138, 93)]),
  (:by_color([:purple]), [(76, 35), (136, 40), (138, 106)]),
  (:by_size([:small]), [(89, 34), (98, 57), (137, 50)]),
  (:by_size([:medium]), [(97, 37), (108, 14), (137, 60)]),
  (four_stripes, [(83, 27), (109, 48), (145, 22)]),
]

const golden_racks: List<(Int, Int)> = [
  (71, 32), (88, 47), (119, 17), (48, 47), (56, 38), (91, 59), (100, 61), (91, 74), (62, 29),
  (109, 29), (82, 93), (76, 102), (67, 103), (103, 76), (94, 85), (116, 54), (120, 33), (131, 40),
  (134, 30), (141, 22),
]

test "gold can be reached" {
  set_time_limit(5m)
  var plan = layouts.bare_ring()
  for (fork, points) in golden_loops { _ = plan.add_loop(stroke(points), fork: fork) }

  for place in golden_racks { _ = plan.add_rack(to_point(place)) }
  score = run_to_end(plan).score
  expect score == 42_034 and rosette.earned_by(score) == :gold
}
