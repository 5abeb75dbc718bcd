import shading { direction, vec2 }
import ./helpers/plans { dip, stroke, to_point }
import ./marks { Tone }
import ./plan/blueprint { Blueprint }
import ./plan/layouts { Layout }
import ./plan/plan { Refusal, Source }
import ./plan/traffic
import ./rules/laundry { Laundry }
import ./rules/load
import ./scene/racks { painted_rack }

// This hangs a loop from the top of the ring.
fn with_a_loop() -> Editor {
  var editor = Editor.new(layouts.bare_ring())
  editor.begin_stroke(to_point(dip[0]))
  for point in stroke(dip[1..]) { editor.extend_stroke(point) }
  editor.finish_stroke() catch _ { panic("the loop was refused") }
  editor
}

test "a finished stroke is a loop, whose fork is selected until it's undone" {
  var editor = with_a_loop()
  expect editor.selection == :fork(editor.plan.forks()[0].stop) and not editor.is_drawing()
  editor.undo()
  var bare = layouts.bare_ring()
  bare.retire_stops_below(with_a_loop().plan.next_stop)
  expect editor.plan == bare and editor.selection is none
  editor.redo()
  expect editor.plan == with_a_loop().plan and editor.revision == 3
}

test "a stroke only begins on open belt, and one that's refused leaves nothing behind" {
  var editor = with_a_loop()
  for point in [vec2(120.0, 80.0), editor.plan.belts[1].sign().at] {
    editor.begin_stroke(point)
    expect not editor.is_drawing()
  }

  editor.begin_stroke(vec2(120.0, 106.0))
  editor.extend_stroke(vec2(120.0, 80.0))
  expect editor.finish_stroke() fails Refusal.ends_off_belt
  expect editor.plan == with_a_loop().plan and not editor.is_drawing()
}

test "a tap places a rack, and the eraser takes the rack first and then its loop" {
  var editor = with_a_loop()
  editor.pick_up(:rack)
  editor.tap(vec2(115.0, 61.0))
  editor.tap(vec2(115.0, 61.0))
  expect editor.plan.racks.size == 1 and editor.selection == :rack(editor.plan.racks[0])

  editor.pick_up(:erase)
  editor.tap(vec2(115.0, 61.0))
  expect editor.plan == with_a_loop().plan
  editor.tap(vec2(115.0, 61.0))
  editor.tap(vec2(120.0, 106.0))
  expect editor.plan.belts == layouts.bare_ring().belts
}

test "a new loop's sign doesn't hide under a rack, where erasing the rack would take the loop" {
  var editor = Editor.new(layouts.starter())
  rack = editor.plan.racks[4]
  editor.begin_stroke(vec2(154.0, 25.0))
  editor.extend_stroke(vec2(165.0, 40.0))
  _ = editor.finish_stroke() catch _ {}
  belts = copy editor.plan.belts
  editor.pick_up(:erase)
  editor.tap(editor.plan.spot(rack).at)
  expect not editor.plan.racks.has(rack) and editor.plan.belts == belts
}

test "the chalk shows where a rack will stand, or that a rack or a loop will be refused" {
  var editor = Editor.new(layouts.starter())
  editor.begin_stroke(vec2(130.0, 106.0))
  for point in [vec2(124.0, 97.0), vec2(104.0, 82.0), vec2(84.0, 70.0), vec2(74.0, 66.0)] {
    editor.extend_stroke(point)
  }

  expect Set.of(marks.of(editor, none).map(mark => mark.tone)) == Set.of([Tone.refused, :white])
  expect editor.finish_stroke() fails Refusal.under_rack

  editor.pick_up(:rack)
  expect marks.of(editor, vec2(111.0, 60.0)).map(mark => mark.tone) == [:refused]
  chalk = marks.of(editor, vec2(166.0, 62.0)).map(mark => (mark.at, mark.tone))
  editor.tap(vec2(166.0, 62.0))
  expect editor.plan.racks.last() == editor.plan.belts[4].joins
  expect chalk == [(editor.plan.spot(editor.plan.belts[4].joins).at, :ready)]
}

fn expect_each_part_can_be_tapped(editor: Editor) {
  for rack in editor.plan.racks {
    expect editor.target_at(editor.plan.spot(rack).at) == :part(:rack(rack))
  }

  for belt in editor.plan.belts {
    source = belt.source else continue
    middle = belt.sign().at

    // A rack's rim may be drawn over the middle of a sign, and then the rest of it has to serve.
    around = List.filled_by(12, k => middle + direction(F32(k) * 0.52) * 2.5)
    points: List<Vec2> = if painted_rack(editor.plan, middle) is none { [middle] } else { around }
    expect points.any(point => editor.target_at(point) == :part(:fork(source.stop)))
  }
}

test "wherever a loop begins and whichever way it sets off, each rack and sign can still be tapped" {
  set_time_limit(2m)
  plan = layouts.lay_out(each(Layout.starter, Layout.rainbow), layouts.bare_ring())
  spots = plan.belts.flat_map(belt => belt.spots)
  var built = 0
  for k in 0..spots.size by 3 {
    for turn in 0..12 {
      var editor = Editor.new(plan)
      editor.begin_stroke(spots[k].at)
      editor.extend_stroke(spots[k].at + spots[k].heading.rotate(direction(F32(turn % 6))) * 12.0)

      // The first end is on one of the starter's racks, and the second is on open belt.
      editor.extend_stroke(vec2(if turn < 6 { 120.0 } else { 138.0 }, 106.0))
      editor.finish_stroke() catch _ { continue }
      expect_each_part_can_be_tapped(editor)
      built += 1
    }
  }

  expect built >= spots.size
}

// A number picks a stop of whichever belts there are by then.
type Gesture =
  | drag(from: u16, via: (u8, u8), to: u16)
  | tap(Tool, u16)
  | lay_out(Layout)
  | bring_back(Layout)
  | undo
  | redo

test "whatever the player does, every sock is on a belt that can be drawn" (
  gestures: List<Gesture>,
) {
  set_time_limit(2m)
  var editor = Editor.new(layouts.starter())
  var laundry = Laundry.new(load.new(1, count: 200), editor.plan.routes())
  for gesture in gestures[..min(gestures.size, 6)] {
    for _ in 0..50 { laundry.step() }
    _ = perform(edit editor, gesture) catch _ {}
    laundry.refit(editor.plan.routes())
    expect laundry.riders.all(rider => editor.plan.belts.any(belt => belt.has(rider.at)))
    expect Set.of(laundry.racks.keys()) == Set.of(editor.plan.racks)
    expect_each_part_can_be_tapped(editor)
  }

  _ = Belts.new(editor.plan)
  expect traffic.of(editor.plan.routes())[0].size == 192
}

test "whatever the player does or undoes, a stop's number never comes to mean another place" (
  gestures: List<Gesture>,
) {
  set_time_limit(2m)
  var editor = Editor.new(layouts.starter()), places = Map<StopId, Vec2>()
  for gesture in gestures[..min(gestures.size, 12)] {
    _ = perform(edit editor, gesture) catch _ {}
    for belt in editor.plan.belts {
      for k, spot in belt.spots {
        expect places.get_or_insert(belt.first + k, spot.at) == spot.at
      }
    }
  }
}

fn perform(edit editor: Editor, gesture: Gesture) {
  spots = editor.plan.belts.flat_map(belt => belt.spots)
  match gesture {
    :drag(from, (x, y), to) => {
      editor.pick_up(:draw)
      editor.begin_stroke(spots[from % spots.size].at)
      for point in [vec2(F32(x), F32(y) / 2.0), spots[to % spots.size].at] {
        editor.extend_stroke(point)
        _ = marks.of(editor, point)
      }

      editor.finish_stroke()
    }
    :tap(tool, at) => {
      editor.pick_up(tool)
      _ = marks.of(editor, spots[at % spots.size].at)
      editor.tap(spots[at % spots.size].at)
    }
    :lay_out(layout) => editor.adopt(layouts.lay_out(layout, editor.plan))
    :bring_back(layout) =>
      editor.adopt(Blueprint.of(layouts.lay_out(layout, layouts.bare_ring())).build(editor.plan))
    :undo => editor.undo()
    :redo => editor.redo()
  }

  _ = marks.of(editor, none)
}

type ForkEdit = set(which: u8, Fork) | undo | redo

// The proofs leave out Undo and Redo, which may change any fork.
test "Undo and Redo bring back the forks of one step, like a plain list of versions" (
  edits: List<ForkEdit>,
) {
  var editor = Editor.new(layouts.starter())
  var versions: List<List<Source>> = [editor.plan.forks()], current = 0
  for change in edits {
    match change {
      :set(which, fork) => {
        var forks = versions[current]
        forks[which % forks.size].fork = fork
        editor.set_fork(forks[which % forks.size].stop, fork)
        if forks != versions[current] {
          current += 1
          versions = versions[..current] + [forks]
        }
      }
      :undo => {
        editor.undo()
        current = max(current - 1, 0)
      }
      :redo => {
        editor.redo()
        current = min(current + 1, versions.size - 1)
      }
    }

    expect editor.plan.forks() == versions[current]
  }
}

type RackEdit = set(which: u8, is_closed: Bool) | undo | redo

test "closing or opening a rack is one step of Undo, like a plain list of versions" (
  edits: List<RackEdit>,
) {
  starter = layouts.starter()
  var editor = Editor.new(starter)
  var versions: List<List<Bool>> = [List.filled(7, false)]
  var current = 0
  for change in edits {
    match change {
      :set(which, is_closed) => {
        var switches = versions[current]
        switches[which % 7] = is_closed
        editor.set_closed(starter.racks[which % 7], is_closed)
        if switches != versions[current] {
          current += 1
          versions = versions[..current] + [switches]
        }
      }
      :undo => {
        editor.undo()
        current = max(current - 1, 0)
      }
      :redo => {
        editor.redo()
        current = min(current + 1, versions.size - 1)
      }
    }

    expect starter.racks.map(rack => editor.plan.closed.has(rack)) == versions[current]
    expect editor.plan.racks == starter.racks and editor.plan.belts == starter.belts
  }
}
