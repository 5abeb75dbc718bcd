// The keyboard's shortcuts.
import extra/gestures { Motion }
import widgets/shortcuts { Command }
import ./bench
import ./camera
import ./editor { Tool }
import ./plan/hall
import ./stage
import ./trials/judge

type Action = pick_up(Tool) | undo | redo | pause | follow | start_trial | close_trial | back_out

const commands: List<Command<Action>> = [
  Command { id: :pick_up(:draw), label: "Draw a loop", keys: "l" },
  Command { id: :pick_up(:rack), label: "Place a rack", keys: "r" },
  Command { id: :pick_up(:erase), label: "Erase", keys: "e" },
  Command { id: :undo, label: "Undo", keys: "mod+z" },
  Command { id: :redo, label: "Redo", keys: "mod+shift+z" },
  Command { id: :pause, label: "Pause", keys: "p" },
  Command { id: :follow, label: "Follow a sock", keys: "f" },
  Command { id: :start_trial, label: "Trial", keys: "t" },
  Command { id: :close_trial, label: "Cancel or close the trial", keys: "c" },
  Command { id: :back_out, label: "Show the whole hall", keys: "escape" },
]

var listener = shortcuts.Listener()

pub fn press(event: KeyEvent) {
  if @listener.press(event, commands) is some(action) { run(action) }
}

// An arrow moves the hall by this many pixels, which is fine enough to aim at a belt.
const arrow_step = 16.0

// These keys work while the canvas has the focus. With Shift, an arrow moves by a tenth of the
// window.
pub fn steer(event: KeyEvent) {
  // None of them changes the belts unless the player could see where it was aimed.
  claim old bench.has_crosshair or identical(bench.editor.plan, old bench.editor.plan)

  if event.key is "Enter" | " " {
    if event.repeat { return }
    if bench.has_crosshair {
      bench.press_crosshair()
    } else if event.key == "Enter" {
      bench.show_crosshair()
    }

    return
  }

  window = camera.viewpoint.window
  motion = gestures.key(event, F64(window.x), F64(window.y)) else return
  if motion.scale == 0.0 {
    camera.go_home()
  } else if motion.scale != 1.0 {
    camera.move(motion)
  } else {
    camera.follow(none)
    shrink = if event.shift { 1.0 } else { arrow_step / max(motion.dx.abs(), motion.dy.abs()) }
    camera.move(Motion { ..motion, dx: motion.dx * shrink, dy: motion.dy * shrink })
    bench.track_crosshair()
  }
}

fn run(action: Action) {
  match action {
    :pick_up(tool) => bench.pick_up(tool)
    :undo => bench.undo()
    :redo => bench.redo()
    :pause => stage.toggle_pause()
    :follow => bench.follow_sock_near(hall.intake)
    :start_trial => judge.start()
    :close_trial => judge.close()
    :back_out => {
      bench.pick_up(:draw)
      camera.go_home()
    }
  }
}
