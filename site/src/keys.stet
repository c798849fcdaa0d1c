// The keyboard: a digit for each tool, Undo and Redo, and the usual keys to move the camera.
import shading { vec2 }
import extra/gestures
import widgets/shortcuts { Command, Listener }
import ./input { Tool }

type Action = choose(Tool) | let_go | undo | redo

const commands: List<Command<Action>> = [
  Command { id: :choose(:touch), label: "Touch", keys: "1" },
  Command { id: :choose(:spring), label: "Spring", keys: "2" },
  Command { id: :choose(:raise), label: "Raise", keys: "3" },
  Command { id: :choose(:lower), label: "Lower", keys: "4" },
  Command { id: :choose(:flatten), label: "Flatten", keys: "5" },
  Command { id: :let_go, label: "Put out the chain", keys: "escape" },
  Command { id: :undo, label: "Undo", keys: "mod+z" },
  Command { id: :redo, label: "Redo", keys: "mod+shift+z" },
]

var listener = Listener()

pub fn press(event: KeyEvent) {
  match @listener.press(event, commands) {
    some(:choose(tool)) => input.choose(tool)
    some(:let_go) => input.send(:let_go)
    some(:undo) => input.undo()
    some(:redo) => input.ask(:redo)
    none => move_camera(event)
  }
}

// For a control that has its own use for the arrows, so that they don't move the camera too.
pub fn keep_arrows(event: KeyEvent) {
  if event.key.starts_with("Arrow") { event.stop_propagation() }
}

// Any key that gets this far is the camera's, whatever has the focus. In a frame of 1 by 1, a
// motion comes as a share of the window.
fn move_camera(event: KeyEvent) {
  motion = gestures.key(KeyEvent { ..event, target_is_self: true }, 1.0, 1.0) else return
  input.send(:move_camera(vec2(0.5, 0.5), vec2(F32(motion.dx), F32(motion.dy)), F32(motion.scale)))
}
