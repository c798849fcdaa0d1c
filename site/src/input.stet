// Turns what a person does into commands, which the world takes at its next frame.
import shading { Vec2, vec2 }
import extra/gestures { Motion, Pointers }
import ./world { Command }

var commands: List<Command> = []
var pointers = Pointers()

pub fn send(command: Command) { @commands.push(command) }

pub fn take_commands() -> List<Command> { replace(edit @commands, []) }

// Converts from pixels to a share of the canvas.
fn share(x: F64, y: F64, event: PointerEvent) -> Vec2 {
  vec2(F32(x / max(event.width, 1.0)), F32(y / max(event.height, 1.0)))
}

fn move_camera(motion: Motion, event: PointerEvent) {
  from = share(motion.x - motion.dx, motion.y - motion.dy, event)
  send(:move_camera(from, share(motion.dx, motion.dy, event), F32(motion.scale)))
}

pub fn press(event: PointerEvent) { @pointers.press(event) }

pub fn move(event: PointerEvent) {
  if @pointers.move(event) is some(motion) { move_camera(motion, event) }
}

pub fn lift(event: PointerEvent) {
  if @pointers.lift(event) { send(:touch(share(event.x, event.y, event))) }
}

pub fn cancel(event: PointerEvent) { @pointers.cancel(event) }

pub fn turn_wheel(event: PointerEvent) {
  event.prevent_default()
  move_camera(gestures.wheel(event, always_zooms: true), event)
}
