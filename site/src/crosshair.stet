// A pointer for the keyboard, which shows while it has the focus. It makes the same events as a
// mouse, so every tool works with it.
import ./input

// It takes this many steps to cross the window.
const steps = 60

// A step has to count as a drag and not a tap, however small the window is.
const pixels_a_step = 16.0

var column = steps / 2
var row = steps / 2
var is_down = false

fn as_pointer() -> PointerEvent {
  (x, y, size) =
    (F64(@column) * pixels_a_step, F64(@row) * pixels_a_step, F64(steps) * pixels_a_step)
  PointerEvent { id: -1, x, y, client_x: x, client_y: y, width: size, height: size }
}

fn is_button(event: KeyEvent) -> Bool { event.key is "Enter" | " " }

fn press(event: KeyEvent) {
  match event.key {
    "ArrowLeft" => move_to(@column - 1, @row, event)
    "ArrowRight" => move_to(@column + 1, @row, event)
    "ArrowUp" => move_to(@column, @row - 1, event)
    "ArrowDown" => move_to(@column, @row + 1, event)
    else => if is_button(event) and not event.repeat and not @is_down {
      @is_down = true
      input.put_down(as_pointer())
    }
  }
}

// At the edge of the window, the key goes on to move the camera.
fn move_to(to_column: Int, to_row: Int, event: KeyEvent) {
  if not (0 < to_column < steps and 0 < to_row < steps) { return }
  event.stop_propagation()
  @column = to_column
  @row = to_row
  input.move(as_pointer())
}

fn lift(event: KeyEvent) {
  if is_button(event) and replace(edit @is_down, false) { input.lift(as_pointer()) }
}

// A key that's let go elsewhere is never reported.
fn leave() {
  if replace(edit @is_down, false) { input.cancel(as_pointer()) }
}

pub view Crosshair() {
  <div
    id="crosshair"
    tabindex="0"
    role="application"
    aria-label="Crosshair"
    aria-describedby="keys"
    style.left="{F64(@column) * 100.0 / F64(steps)}%"
    style.top="{F64(@row) * 100.0 / F64(steps)}%"
    on.keydown={press(event)}
    on.keyup={lift(event)}
    on.blur={leave()}
  ></div>
}
