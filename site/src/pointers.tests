// Helpers that press on the picture, with a mouse, fingers or the crosshair. None of them waits for
// the frame that acts on it.
import shading { Vec2, vec2 }
import test_tabs { BrowserTab, css, wait }
import ./tabs { window }

pub type Pointer = mouse | finger | crosshair | second_finger

pub const mouse = Pointer.mouse
pub const finger = Pointer.finger
pub const crosshair = Pointer.crosshair
pub const second_finger = Pointer.second_finger

pub fn Pointer.press(self, tab: BrowserTab, pixel: Vec2) {
  match self {
    :mouse => {
      @move(tab, pixel)
      tab.pointer_down()
    }
    :finger | :second_finger =>
      tab.finger_down(css("canvas"), F64(pixel.x), F64(pixel.y), finger: @finger_number())
    :crosshair => {
      tab.focus("Crosshair")
      steer(tab, pixel)
      tab.key_down("enter")
    }
  }
}

pub fn Pointer.move(self, tab: BrowserTab, pixel: Vec2) {
  match self {
    :mouse => tab.point_at(css("canvas"), F64(pixel.x), F64(pixel.y))
    :finger | :second_finger =>
      tab.finger_move(css("canvas"), F64(pixel.x), F64(pixel.y), finger: @finger_number())
    :crosshair => steer(tab, pixel)
  }
}

pub fn Pointer.lift(self, tab: BrowserTab) {
  match self {
    :mouse => tab.pointer_up()
    :finger | :second_finger => tab.finger_up(@finger_number())
    :crosshair => tab.key_up("enter")
  }
}

// Presses, keeps still for a time, and lifts. With a brush, that's a stroke.
pub fn Pointer.hold(self, tab: BrowserTab, pixel: Vec2, time: Duration) {
  @press(tab, pixel)
  wait(time)
  @lift(tab)
}

fn Pointer.finger_number(self) -> Int {
  if self == :second_finger { 2 } else { 1 }
}

// The crosshair takes 60 steps to cross the window.
fn steer(tab: BrowserTab, pixel: Vec2) {
  box = tab.bounding_box("Crosshair")
  from = vec2(F32(box.x + box.width / 2.0), F32(box.y + box.height / 2.0))
  steps = ((pixel - from) / window * 60).map(F32.round)
  for _ in 0..steps.x.abs().to_int_clamped(0, 60) {
    tab.press(if steps.x < 0 { "left" } else { "right" })
  }

  for _ in 0..steps.y.abs().to_int_clamped(0, 60) {
    tab.press(if steps.y < 0 { "up" } else { "down" })
  }
}
