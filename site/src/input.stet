// Turns what a person does into requests, which the session takes at its next frame.
import shading { Vec2, vec2 }
import extra/gestures { Motion, Pointers }
import ./land/brush { Brush }
import ./session { Order, Request }
import ./slider

pub table Tool | label: Str | brush: Brush?  | hint: Str {
  touch        | "Touch"    | none           | "Touch a field to light the chain that waters it. Scroll or pinch to zoom."
  spring       | "Spring"   | none           | "Tap to mark a spring or to stop one. Drag from it to lead its water."
  raise        | "Raise"    | some(:raise)   | "Hold to raise the ground. Steep slopes give thin ribbons."
  lower        | "Lower"    | some(:lower)   | "Hold to lower the ground. The terraces grow back along the new contours."
  flatten      | "Flatten"  | some(:flatten) | "Hold to ease the slope. Gentle ground gives broad pools."
}

pub var tool = Tool.touch
pub var spares_fields = false
var requests: List<Request> = []
var pointers = Pointers()

// The id of the pointer that's pressed, while it's the only one.
var holder: Int? = none

// The tool that the latest press began with, until another is chosen.
var pressed_with: Tool? = none

// How far the Spring tool has got with a route. A press only begins one once it turns out to be a
// drag, and a second finger or another tool ends it.
type Leading = idle | pressed(uv: Vec2) | dragging

var leading = Leading.idle

// The fingers of a pinch don't land together, so what the first would do with a tool is held back
// this long, or until it lifts.
const pinch_delay = 250ms

var held_back: List<Order>? = none

pub fn ask(request: Request) { @requests.push(request) }

pub fn send(command: Order) { ask(:command(command)) }

pub live has_requests = not @requests.is_empty()

pub fn take_requests() -> List<Request> { replace(edit @requests, []) }

fn use_tool(command: Order) {
  if edit @held_back is some(held) { held.push(command) } else { send(command) }
}

action wait_for_pinch() {
  restart if running

  @held_back = some([])
  await sleep(pinch_delay)
  send_held_back()
}

fn send_held_back() {
  for command in @held_back.take() else [] { send(command) }
}

// It ends any stroke or drag, which is then the step that's taken back.
pub fn undo() {
  send_held_back()
  @leading = :idle
  slider.cut_drag_short()
  ask(:undo)
}

fn put_tool_down() {
  @held_back = none
  @leading = :idle
  ask(:end(:lead))
  put_brush_away()
}

// It ends any stroke or route, which stays as far as it had got.
pub fn choose(chosen: Tool) {
  if chosen != @tool { @pressed_with = none }
  @tool = chosen
  send_held_back()
  put_tool_down()
  if chosen != :touch { send(:let_go) }
}

// A stroke that's under way keeps the setting that it began with.
pub fn set_spares_fields(is_on: Bool) { @spares_fields = is_on }

fn put_brush_away() {
  ask(:end(:stroke))
  send(:aim_brush(none))
}

// Converts from pixels to a share of the canvas.
fn share(x: F64, y: F64, event: PointerEvent) -> Vec2 {
  vec2(F32(x / max(event.width, 1.0)), F32(y / max(event.height, 1.0)))
}

fn uv_of(event: PointerEvent) -> Vec2 { share(event.x, event.y, event) }

fn move_camera(motion: Motion, event: PointerEvent) {
  from = share(motion.x - motion.dx, motion.y - motion.dy, event)
  send(:move_camera(from, share(motion.dx, motion.dy, event), F32(motion.scale)))
}

// Whether it comes from a pointer that isn't pressed, while another is using the tool.
fn is_stray(event: PointerEvent) -> Bool { @holder is some(id) and id != event.id }

// One pointer uses the tool. Two move the camera, whatever the tool is.
pub fn press(event: PointerEvent) {
  if event.button != 0 { return }
  @pointers.press(event)
  @leading = :idle
  @holder = if @pointers.count() > 1 { none } else { event.id }
  if @holder is none { return put_tool_down() }
  @pressed_with = @tool
  if event.touch { wait_for_pinch() }
  if @tool == :spring {
    @leading = :pressed(uv_of(event))
  } else if @tool.brush is some(brush) {
    send(:aim_brush(uv_of(event)))
    use_tool(:press_brush(brush, @spares_fields))
  }
}

pub fn move(event: PointerEvent) {
  if is_stray(event) { return }
  if @tool.brush is not none and @pointers.count() <= 1 { send(:aim_brush(uv_of(event))) }
  motion = @pointers.move(event) else return
  if motion.pointer_count > 1 or @pressed_with == :touch {
    move_camera(motion, event)
  } else if @leading is not :idle {
    if @leading is :pressed(start) { use_tool(:lead_from(start)) }
    @leading = :dragging
    use_tool(:lead_to(uv_of(event)))
  }
}

pub fn lift(event: PointerEvent) {
  if is_stray(event) { return }
  @holder = none
  send_held_back()
  ask(:end(:stroke))
  ask(:end(:lead))
  if not @pointers.lift(event) { return }
  if @pressed_with == :touch { send(:touch(uv_of(event))) }
  if @pressed_with == :spring { send(:toggle_spring(uv_of(event))) }
}

pub fn cancel(event: PointerEvent) {
  if is_stray(event) { return }
  @holder = none
  @pointers.cancel(event)
  put_tool_down()
}

pub fn leave(event: PointerEvent) {
  if not is_stray(event) { put_brush_away() }
}

pub fn turn_wheel(event: PointerEvent) {
  event.prevent_default()
  move_camera(gestures.wheel(event, always_zooms: true), event)
}
