// What a press does when another pointer or another tool gets in its way.
import random
import shading { Vec2, vec2 }
import test_tabs { BrowserTab, css, wait }
import ./tabs { field_count, open, open_grown, point, saved_work, window }

with test_tabs

// The crosshair can get to this pixel too.
const on_spring = vec2(400, 210)

type Pointer = mouse | finger | crosshair

// The crosshair begins in the middle, and takes 60 steps to cross the window.
fn steer(tab: BrowserTab, from: Vec2, to: Vec2) {
  steps = ((to - from) / vec2(16, 10)).map(F32.round)
  for _ in 0..steps.x.abs().to_int_clamped(0, 60) {
    tab.press(if steps.x < 0 { "left" } else { "right" })
  }

  for _ in 0..steps.y.abs().to_int_clamped(0, 60) {
    tab.press(if steps.y < 0 { "up" } else { "down" })
  }
}

fn Pointer.press(self, tab: BrowserTab, pixel: Vec2) {
  match self {
    :mouse => {
      point(tab, pixel)
      tab.pointer_down()
    }
    :finger => tab.finger_down(css("canvas"), F64(pixel.x), F64(pixel.y))
    :crosshair => {
      tab.focus("Crosshair")
      steer(tab, window / 2, pixel)
      tab.key_down("enter")
    }
  }
}

fn Pointer.move(self, tab: BrowserTab, from: Vec2, to: Vec2) {
  match self {
    :mouse => point(tab, to)
    :finger => tab.finger_move(css("canvas"), F64(to.x), F64(to.y))
    :crosshair => steer(tab, from, to)
  }
}

fn Pointer.lift(self, tab: BrowserTab) {
  match self {
    :mouse => tab.pointer_up()
    :finger => tab.finger_up()
    :crosshair => tab.key_up("enter")
  }
}

test "a mouse with no button down neither moves nor ends a finger's or the crosshair's stroke" {
  set_time_limit(20m)
  pointer = each(Pointer.finger, Pointer.crosshair)
  all = [open_grown(), open_grown(), open_grown()]
  [still, nudged, strayed] = all
  for tab in all {
    tab.click("Raise")
    point(tab, vec2(392, 240))
    pointer.press(tab, vec2(480, if pointer == :finger { 130 } else { 100 }))
  }

  wait(1s)
  point(nudged, vec2(393, 240))
  strayed.hover("Lower")
  wait(1s)
  for tab in all { pointer.lift(tab) }
  ground = saved_work(still).ground
  for tab in all {
    expect field_count(tab) == 303 and saved_work(tab).ground == ground
  }
}

// Does something with a pointer that isn't pressed on the picture.
fn stray(tab: BrowserTab, pressed: Pointer, edit rng: random.Rng) {
  pixel = vec2(F32(rng.below(960)), F32(rng.below(450)))
  match (pressed, rng.below(4)) {
    (:mouse, _) | (:finger, 0) => tab.press_in("Crosshair", ["left", "down"][rng.below(2)])
    (_, 1) => tab.hover("Save")
    (:finger, 2) => {
      tab.point_at(css("footer .panel"), 30.0, 2.0)
      tab.pointer_down()
      point(tab, pixel)
      tab.pointer_up()
    }
    else => point(tab, pixel)
  }
}

test "with any tool, a press does just the same whatever the other pointers do meanwhile" {
  set_time_limit(20m)
  (tab, twin, pointer) = (open(), open(), each(Pointer.all))
  var rng = random.new(Int(pointer))
  for digit in ["2", "3", "4", "5"] {
    var pixel = on_spring
    before = saved_work(twin)
    for each_tab in [tab, twin] {
      each_tab.press(digit)
      pointer.press(each_tab, pixel)
    }

    for _ in 0..8 {
      stray(tab, pointer, edit rng)
      wait(250ms)
      next = pixel + vec2(F32(rng.below(3)) * 16, F32(rng.below(3)) * 10)
      for each_tab in [tab, twin] { pointer.move(each_tab, pixel, next) }
      pixel = next
    }

    for each_tab in [tab, twin] {
      pointer.lift(each_tab)
      if pointer == :crosshair { steer(each_tab, pixel, window / 2) }
    }

    (work, expected) = (saved_work(tab), saved_work(twin))
    expect expected.has_only_grown_from(work) and not expected.has_only_grown_from(before)
  }
}
