import ../editor { Editor }
import ../helpers/plans { backward_loop, stroke, to_point, with_backward_loop }
import ../plan/blueprint { Blueprint }
import ../plan/layouts
import ../rules/sock { SockSize }

test "strays stay in the basket until it's brimful, and then one in thirty spills" {
  spilled = List
    .filled_by(5400, index => index)
    .filter(index => (place_in_heap(index * 7, index) - hall.basket).length() > basket_radius)
  expect spilled.first() == 2400 and spilled.size == 100
}

test "a sock that gives up on a belt is tossed straight from there to the basket" {
  plan = with_backward_loop(layouts.bare_ring(), :by_size(SockSize.all))
  var world = World.new(1, plan, sock_count: 1)
  world.run(180.0)
  rider = world.laundry.riders[0]
  (start, end) = (plan.spot(rider.at).at, place_in_heap(rider.single.sock.number, 0))
  world.run(0.09)
  var seen = List<Vec2>()
  for _ in 0..30 {
    seen.push(cloth_of(world.laundry.strays[0], 0, world, Lens.on(world, Vec2.zero(), 1.0, 0.0)).at)
    world.run(0.1)
  }

  expect (seen[0] - start).length() < 2.5 and seen.last() == end
  expect seen.all(at => lens.distance_to_line(at, seen[0], end) < 0.01)
}

fn draw_loop(edit editor: Editor, edit world: World, places: [(Int, Int)]) {
  editor.begin_stroke(to_point(places[0]))
  for point in stroke(places[1..]) { editor.extend_stroke(point) }
  editor.finish_stroke()
  world.refit(editor.plan)
}

fn places_of_strays(world: World) -> List<Vec2> {
  (strays, lens) = (world.laundry.strays, Lens.on(world, Vec2.zero(), 1.0, 0.0))
  List.filled_by(strays.size, k => cloth_of(strays[k], k, world, lens).at)
}

test "the strays of an undone loop stay put when another is drawn, and fly from there" {
  var editor = Editor.new(layouts.starter()), world = World.opening()
  draw_loop(edit editor, edit world, backward_loop)
  world.run(10.0)
  earlier = world.laundry.strays.size
  editor.undo()
  world.refit(editor.plan)
  var untouched = copy world
  count = world.laundry.strays.size
  expect count - earlier > 50

  draw_loop(edit editor, edit world, [(122, 22), (124, 10), (136, 6), (148, 10), (150, 22)])
  for _ in 0..4 {
    expect places_of_strays(world)[..count] == places_of_strays(untouched)[..count]
    world.run(0.5)
    untouched.run(0.5)
  }
}

test "when belts come back from the book, the strays of the old loops fly from where those were" {
  saved = Blueprint.of(with_backward_loop(layouts.starter(), :by_color([:pink])))
  rainbow = layouts.lay_out(:rainbow, layouts.bare_ring())
  var world = World.opening(plan: rainbow)
  earlier = world.laundry.strays.size
  world.refit(saved.build(rainbow))
  (strays, places) = (world.laundry.strays[earlier..], places_of_strays(world)[earlier..])
  expect strays.size > 400
  for k, stray in strays {
    expect (places[k] - rainbow.spot(stray.from).at).length() < 2.5
  }
}
