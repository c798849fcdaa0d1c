// What a press does when another pointer or another tool gets in its way.
import shading { Vec2, vec2 }
import test_tabs { BrowserTab, css, wait }
import ./tabs { field_count, open_grown, point, saved_work, window }

with test_tabs

type Pointer = mouse | finger | crosshair

// The crosshair begins in the middle, and takes 60 steps to cross the window.
fn steer(tab: BrowserTab, from: Vec2, to: Vec2) {
  steps = ((to - from) / vec2(16, 10)).map(F32.round)
  for _ in 0..steps.x.abs().to_int_clamped(0, 60) {
    tab.press(if steps.x < 0 { "left" } else { "right" })
  }

  for _ in 0..steps.y.abs().to_int_clamped(0, 60) {
    tab.press(if steps.y < 0 { "up" } else { "down" })
  }
}

fn Pointer.press(self, tab: BrowserTab, pixel: Vec2) {
  match self {
    :mouse => {
      point(tab, pixel)
      tab.pointer_down()
    }
    :finger => tab.finger_down(css("canvas"), F64(pixel.x), F64(pixel.y))
    :crosshair => {
      tab.focus("Crosshair")
      steer(tab, window / 2, pixel)
      tab.key_down("enter")
    }
  }
}

fn Pointer.lift(self, tab: BrowserTab) {
  match self {
    :mouse => tab.pointer_up()
    :finger => tab.finger_up()
    :crosshair => tab.key_up("enter")
  }
}

test "a mouse with no button down neither moves nor ends a finger's or the crosshair's stroke" {
  set_time_limit(20m)
  pointer = each(Pointer.finger, Pointer.crosshair)
  all = [open_grown(), open_grown(), open_grown()]
  [still, nudged, strayed] = all
  for tab in all {
    tab.click("Raise")
    point(tab, vec2(392, 240))
    pointer.press(tab, vec2(480, if pointer == :finger { 130 } else { 100 }))
  }

  wait(1s)
  point(nudged, vec2(393, 240))
  strayed.hover("Lower")
  wait(1s)
  for tab in all { pointer.lift(tab) }
  ground = saved_work(still).ground
  for tab in all {
    expect field_count(tab) == 303 and saved_work(tab).ground == ground
  }
}
