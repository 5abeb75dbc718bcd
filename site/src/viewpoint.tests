test "what's dragged stays under the pointer as it grows" {
  var view = Viewpoint {}
  held = view.in_hall(vec2(300.0, 200.0))
  view.drag(vec2(300.0, 200.0), vec2(500.0, 350.0), 3.0)
  expect view.zoom == 3.0 and (view.on_page(held) - vec2(500.0, 350.0)).length() < 0.01
}

test "the hall can't be lost" {
  var view = Viewpoint {}
  view.drag(Vec2.zero(), vec2(90_000.0, 0.0), 0.0001)
  expect view.zoom == least_zoom and view.in_hall(view.window).x > 0.0
}
