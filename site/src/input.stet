// Turns what a person does into requests, which the session takes at its next frame.
import shading { Vec2, vec2 }
import extra/gestures { Motion, Pointers }
import ./land/brush { Brush }
import ./press { Hold, Job, Press }
import ./session { Order, Request }
import ./slider

pub table Tool | label: Str | brush: Brush?  | hint: Str {
  touch        | "Touch"    | none           | "Touch a field to light the chain that waters it. Scroll or pinch to zoom."
  spring       | "Spring"   | none           | "Tap to mark a spring or to stop one. Drag from it to lead its water."
  raise        | "Raise"    | some(:raise)   | "Hold to raise the ground. Steep slopes give thin ribbons."
  lower        | "Lower"    | some(:lower)   | "Hold to lower the ground. The terraces grow back along the new contours."
  flatten      | "Flatten"  | some(:flatten) | "Hold to ease the slope. Gentle ground gives broad pools."
}

pub var tool = Tool.touch
pub var spares_fields = false
var requests: List<Request> = []

// Which pointers are down and how they've moved, and what they're doing to the picture.
var pointers = Pointers()
var press = Press.idle

pub fn ask(request: Request) { @requests.push(request) }

pub fn send(command: Order) { ask(:command(command)) }

pub live has_requests = not @requests.is_empty()

pub fn take_requests() -> List<Request> { replace(edit @requests, []) }

// A stroke that's under way keeps the setting that it began with.
pub fn set_spares_fields(is_on: Bool) { @spares_fields = is_on }

// ## Holding a finger back

// The fingers of a pinch don't land together, so what the first would do with a tool is held back
// this long, or until it lifts.
const pinch_delay = 250ms

action wait_for_pinch() {
  restart if running

  await sleep(pinch_delay)
  send_held_back()
}

fn send_held_back() {
  for command in @press.take_held_back() { send(command) }
}

fn use_tool(command: Order) {
  if edit @press is :held(hold) and edit hold.held_back is some(held) {
    held.push(command)
  } else {
    send(command)
  }
}

// ## Ending a stroke or a lead

// It stays as far as it had got, as one step. This comes of lifting, Undo and choosing a tool.
fn end_gesture() {
  send_held_back()
  @press.end_gesture()
  ask(:end(:stroke))
  ask(:end(:lead))
}

// The same, but what was held back never happens. This comes of a second pointer, or of the browser
// taking the first away.
fn abandon_gesture() {
  _ = @press.take_held_back()
  end_gesture()
  send(:aim_brush(none))
}

// A stroke or a drag that this ends is then the step that's taken back.
pub fn undo() {
  end_gesture()
  slider.cut_drag_short()
  ask(:undo)
}

pub fn choose(chosen: Tool) {
  end_gesture()
  send(:aim_brush(none))
  if chosen != @tool { @press.lose_tool() }
  @tool = chosen
  if chosen != :touch { send(:let_go) }
}

// ## The pointers' events

// Converts from pixels to a share of the canvas.
fn share(x: F64, y: F64, event: PointerEvent) -> Vec2 {
  vec2(F32(x / max(event.width, 1.0)), F32(y / max(event.height, 1.0)))
}

fn uv_of(event: PointerEvent) -> Vec2 { share(event.x, event.y, event) }

fn move_camera(motion: Motion, event: PointerEvent) {
  from = share(motion.x - motion.dx, motion.y - motion.dy, event)
  send(:move_camera(from, share(motion.dx, motion.dy, event), F32(motion.scale)))
}

// One pointer uses the tool. Two move the camera, whatever the tool is.
pub fn put_down(event: PointerEvent) {
  if event.button != 0 { return }
  @pointers.press(event)
  if @pointers.count() > 1 {
    abandon_gesture()
    @press = :pinch(pans: @press.pans())
    return
  }

  job: Job = match @tool {
    :touch => :pan_or_touch
    :spring => :lead_or_toggle(uv_of(event))
    :raise | :lower | :flatten => :stroke
  }

  @press =
    :held(Hold { pointer: event.id, job, held_back: if event.touch { some([]) } else { none } })
  if event.touch { wait_for_pinch() }
  if @tool.brush is some(brush) {
    send(:aim_brush(uv_of(event)))
    use_tool(:press_brush(brush, @spares_fields))
  }
}

pub fn move(event: PointerEvent) {
  if @press.is_stray(event.id) { return }
  if @tool.brush is not none and @pointers.count() <= 1 { send(:aim_brush(uv_of(event))) }
  motion = @pointers.move(event) else return
  if motion.pointer_count > 1 or @press.pans() { return move_camera(motion, event) }
  if @press.begin_lead() is some(start) { use_tool(:lead_from(start)) }
  if @press.job() is :lead { use_tool(:lead_to(uv_of(event))) }
}

pub fn lift(event: PointerEvent) {
  if @press.is_stray(event.id) { return }
  end_gesture()
  if @pointers.lift(event) {
    if @press.job() is :pan_or_touch { send(:touch(uv_of(event))) }
    if @press.job() is :toggle { send(:toggle_spring(uv_of(event))) }
  }

  if @pointers.count() == 0 { @press = :idle }
}

pub fn cancel(event: PointerEvent) {
  if @press.is_stray(event.id) { return }
  abandon_gesture()
  @pointers.cancel(event)
  if @pointers.count() == 0 { @press = :idle }
}

// A brush can't be aimed from off the picture, though a lead may go on there.
pub fn leave(event: PointerEvent) {
  if @press.is_stray(event.id) { return }
  ask(:end(:stroke))
  send(:aim_brush(none))
}

pub fn turn_wheel(event: PointerEvent) {
  event.prevent_default()
  move_camera(gestures.wheel(event, always_zooms: true), event)
}
