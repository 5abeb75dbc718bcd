// The keyboard's shortcuts.
import extra/gestures
import widgets/shortcuts { Command }
import ./bench
import ./camera
import ./editor { Tool }
import ./plan/hall
import ./stage

type Action = pick_up(Tool) | undo | redo | pause | follow | back_out

const commands: List<Command<Action>> = [
  Command { id: :pick_up(:draw), label: "Draw a loop", keys: "l" },
  Command { id: :pick_up(:rack), label: "Place a rack", keys: "r" },
  Command { id: :pick_up(:erase), label: "Erase", keys: "e" },
  Command { id: :undo, label: "Undo", keys: "mod+z" },
  Command { id: :redo, label: "Redo", keys: "mod+shift+z" },
  Command { id: :pause, label: "Pause", keys: "p" },
  Command { id: :follow, label: "Follow a sock", keys: "f" },
  Command { id: :back_out, label: "Show the whole hall", keys: "escape" },
]

var listener = shortcuts.Listener()

pub fn press(event: KeyEvent) {
  if @listener.press(event, commands) is some(action) { run(action) }
}

// The arrows, plus and minus work while the canvas has the focus.
pub fn steer(event: KeyEvent) {
  window = camera.viewpoint.window
  motion = gestures.key(event, F64(window.x), F64(window.y)) else return
  if motion.scale == 0.0 { camera.go_home() } else { camera.move(motion) }
}

fn run(action: Action) {
  match action {
    :pick_up(tool) => bench.pick_up(tool)
    :undo => bench.undo()
    :redo => bench.redo()
    :pause => stage.toggle_pause()
    :follow => bench.follow_sock_near(hall.intake)
    :back_out => {
      bench.pick_up(:draw)
      camera.go_home()
    }
  }
}
