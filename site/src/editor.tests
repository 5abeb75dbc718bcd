import shading { vec2 }
import ./plan/layouts
import ./plan/plan { Refusal }

// This hangs a loop from the top of the ring.
fn with_a_loop() -> Editor {
  var editor = Editor.new(layouts.bare_ring())
  editor.begin_stroke(vec2(100.0, 22.0))
  for point in [vec2(100.0, 60.0), vec2(130.0, 60.0), vec2(130.0, 22.0)] {
    editor.extend_stroke(point)
  }

  editor.finish_stroke() catch _ { panic("the loop was refused") }
  editor
}

test "a finished stroke is a loop, whose fork is selected until it's undone" {
  var editor = with_a_loop()
  expect editor.selection == :fork(editor.plan.forks()[0].stop) and not editor.is_drawing()
  editor.undo()
  expect editor.plan == layouts.bare_ring() and editor.selection is none
  editor.redo()
  expect editor.plan == with_a_loop().plan and editor.revision == 3
}

test "a stroke only begins on open belt, and one that's refused leaves nothing behind" {
  var editor = with_a_loop()
  for point in [vec2(120.0, 80.0), editor.plan.belts[1].sign().at] {
    editor.begin_stroke(point)
    expect not editor.is_drawing()
  }

  editor.begin_stroke(vec2(120.0, 106.0))
  editor.extend_stroke(vec2(120.0, 80.0))
  expect editor.finish_stroke() fails Refusal.ends_off_belt
  expect editor.plan == with_a_loop().plan and not editor.is_drawing()
}

test "a tap places a rack, and the eraser takes the rack first and then its loop" {
  var editor = with_a_loop()
  editor.pick_up(:rack)
  editor.tap(vec2(115.0, 61.0))
  editor.tap(vec2(115.0, 61.0))
  expect editor.plan.racks.size == 1 and editor.selection == :rack(editor.plan.racks[0])

  editor.pick_up(:erase)
  editor.tap(vec2(115.0, 61.0))
  expect editor.plan == with_a_loop().plan
  editor.tap(vec2(115.0, 61.0))
  editor.tap(vec2(120.0, 106.0))
  expect editor.plan.belts == layouts.bare_ring().belts
}
