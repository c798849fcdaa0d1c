// What a press does, and what ends it.
import random
import shading { vec2 }
import test_tabs { BrowserTab, css, wait }
import ./land/mountain
import ./land/work { Work }
import ./pointers { Pointer, crosshair, finger, mouse, second_finger }
import ./tabs {
  click_and_wait, drag, field_count, first_spring, greatest_rise, is_lit, look_after, open,
  open_grown, pixel_on, pool_cells, saved_work, tap_and_wait, totals, window,
}
import ./world { World }

with test_tabs

const lone_pointers = [mouse, finger, crosshair]
const hilltop = vec2(480, 130)

test "the wheel zooms and a drag pans, and a touch still lights the field that's under it" {
  set_time_limit(20m)
  (tab, world) = (open(), World())
  (cell, middle) = (pool_cells(world)[1], window / 2)
  tap_and_wait(tab, pixel_on(world, cell))
  title = tab.texts(css("aside h2"))
  tab.click("Close")

  // The wheel turns over the middle of the window, as far as the closest zoom.
  for _ in 0..30 { tab.scroll_by(css("canvas"), 0.0, -200.0) }
  drag(tab, vec2(300, 100), vec2(500, 400))
  expect tab.count(css("aside")) == 0

  moved = middle + (pixel_on(world, cell) - middle) * 5 + vec2(200, 300)
  tap_and_wait(tab, moved)
  look_after(tab, 2s)
  expect title.size == 1 and tab.texts(css("aside h2")) == title and is_lit(tab, moved)
}

// ## Another pointer

// The work after two seconds of Raise on the hilltop. The mouse rests on the fields at first.
fn raise_hilltop(pointer: Pointer, browser: Str, halfway: fn(BrowserTab)) -> Work {
  tab = open(browser: browser)
  wait(70s)
  tab.click("Raise")
  mouse.move(tab, vec2(392, 240))
  pointer.press(tab, vec2(480, if pointer == :finger { 130 } else { 100 }))
  wait(1s)
  halfway(tab)
  wait(1s)
  pointer.lift(tab)
  work = saved_work(tab)
  tab.close()
  work
}

test "a mouse with no button down neither moves nor ends a finger's or the crosshair's stroke" {
  set_time_limit(20m)
  pointer = each(finger, crosshair)
  still = raise_hilltop(pointer, "still", _ => {})
  expect still.fields.size == 303
  expect raise_hilltop(pointer, "nudged", tab => mouse.move(tab, vec2(393, 240))) == still
  expect raise_hilltop(pointer, "strayed", tab => tab.hover("Lower")) == still
}

// Does one of four things with a pointer that isn't pressed on the picture.
fn stray(tab: BrowserTab, pressed: Pointer, kind: Int, pixel: Vec2) {
  match (pressed, kind) {
    (:mouse, _) | (:finger, 0) => tab.press_in("Crosshair", "left")
    (_, 1) => tab.hover("Save")
    (:finger, 2) => {
      tab.point_at(css("footer .panel"), 30.0, 2.0)
      tab.pointer_down()
      mouse.move(tab, pixel)
      tab.pointer_up()
    }
    else => mouse.move(tab, pixel)
  }
}

// Leads a spring on a new mountain, and then brushes it. It returns the work after each drag.
fn lead_and_brush(pointer: Pointer, has_strays: Bool) -> List<Work> {
  tab = open(browser: "{has_strays}")
  tab.click("New mountain")
  var rng = random.new(Int(pointer)), works = List<Work>()
  for digit in ["2", ["3", "4", "5"][Int(pointer)]] {
    var pixel = window / 2
    tab.press(digit)
    pointer.press(tab, pixel)
    for kind in reverse 0..4 {
      elsewhere = vec2(F32(rng.below(960)), F32(rng.below(450)))
      if has_strays { stray(tab, pointer, kind, elsewhere) }
      wait(250ms)
      pixel += vec2(F32(1 + rng.below(2)) * 16, 10)
      pointer.move(tab, pixel)
    }

    wait(250ms)
    pointer.lift(tab)
    works.push(saved_work(tab))
  }

  tab.close()
  works
}

test "a press does just the same whatever the other pointers do meanwhile" {
  set_time_limit(20m)
  pointer = each(lone_pointers)
  [led, brushed] = lead_and_brush(pointer, false) else panic("there are two drags")
  expect not led.routes[0].stakes.is_empty() and brushed.ground != led.ground
  expect lead_and_brush(pointer, true) == [led, brushed]
}

// ## Another tool

fn hold_and_choose_spring(tab: BrowserTab, pixel: Vec2) {
  mouse.press(tab, pixel)
  wait(2s)
  tab.press("2")
  mouse.lift(tab)
  wait(250ms)
  expect tab.texts(css("[aria-pressed=true]")) == ["Spring"]
}

test "letting go on a spring doesn't stop it, if Spring was chosen during the press" {
  set_time_limit(20m)
  (tab, began) = (open_grown(), each("Raise", "Touch"))
  before = saved_work(tab)
  tab.click("Raise")
  tab.click("Spare the fields")
  tab.click(began)
  hold_and_choose_spring(tab, first_spring)
  expect field_count(tab) == 303 and saved_work(tab).springs == before.springs
  if began == "Raise" { click_and_wait(tab, "Undo") }
  expect tab.is_disabled("Undo") and saved_work(tab) == before
  tap_and_wait(tab, first_spring)
  expect totals(tab) == "No spring yet"
}

test "nor does letting go on open ground mark one, and the stroke so far stays" {
  set_time_limit(20m)
  tab = open()
  tab.click("New mountain")
  before = saved_work(tab)
  tab.click("Raise")
  hold_and_choose_spring(tab, vec2(600, 300))
  expect totals(tab) == "No spring yet" and saved_work(tab).ground != before.ground
}

// Where the two are the same, another is chosen in between. The camera is checked at the end, by
// the field that a tap finds.
test "whichever tool began a press, choosing another ends it, and it does no more" {
  set_time_limit(20m)
  (tab, start, end) = (open_grown(), window / 2, window / 2 + vec2(32, 0))
  for _ in 0..4 { tab.press("+") }
  tap_and_wait(tab, start)
  (card, before) = (tab.texts(css("aside h2")), saved_work(tab))
  tab.press("escape")
  for k in 0..3 * 3 * 2 {
    (began, chosen, is_dragged) = (1 + k / 6, 1 + k / 2 % 3, k % 2 == 1)
    pointer = lone_pointers[(k + k / 6) % 3]
    tab.press("{began}")
    pointer.press(tab, start)
    wait(750ms)
    if chosen == began { tab.press("5") }
    tab.press("{chosen}")
    if is_dragged { pointer.move(tab, end) }
    wait(1s)
    pointer.lift(tab)
    work = saved_work(tab)
    expect work.springs == before.springs and work.routes[0].stakes.is_empty()
    expect tab.count(css("aside, .toast")) == 0

    // Three quarters of a second of Raise is 2.25 m at most.
    rise = greatest_rise(work.ground, before.ground)
    expect if began == 3 { 0 < rise <= 2250 } else { work == before }
    if began == 3 { click_and_wait(tab, "Undo") }
    expect tab.is_disabled("Undo")
  }

  tab.press("1")
  tap_and_wait(tab, start)
  expect card.size == 1 and tab.texts(css("aside h2")) == card
}

// A finger's route is held back at first, in case it's a pinch.
test "a route that another tool ends stays as far as it had got, as one step" {
  set_time_limit(20m)
  (tab, pointer) = (open(), each(mouse, finger))
  (start, turn, end) = (first_spring, vec2(440, 230), vec2(880, 480))
  tab.click("Spring")
  pointer.press(tab, start)
  pointer.move(tab, turn)
  tab.press("1")
  tab.press("2")
  pointer.move(tab, end)
  pointer.lift(tab)
  expect saved_work(tab).routes[0].stakes.size == 1
  click_and_wait(tab, "Undo")
  expect saved_work(tab).routes[0].stakes.is_empty() and tab.is_disabled("Undo")
}

test "choosing the same tool again ends a stroke, but a tap still counts" {
  set_time_limit(20m)
  tab = open_grown()
  tab.click("Raise")
  mouse.hold(tab, hilltop, 1s)
  after_a_second = saved_work(tab).ground
  click_and_wait(tab, "Undo")
  mouse.press(tab, hilltop)
  wait(1s)
  tab.press("3")
  wait(2s)
  mouse.lift(tab)
  ground = saved_work(tab).ground
  expect greatest_rise(ground, mountain.ground(1)) == 2850
  expect greatest_rise(after_a_second, mountain.ground(1)) == 2850

  click_and_wait(tab, "Undo")
  tab.click("Spring")
  mouse.press(tab, first_spring)
  wait(1s)
  tab.press("2")
  expect field_count(tab) == 303
  mouse.lift(tab)
  wait(250ms)
  expect totals(tab) == "No spring yet"
}

// ## The keyboard, during a stroke

test "a brush stays on its ground while the camera zooms" {
  set_time_limit(20m)
  tab = open_grown()
  tab.click("Raise")
  mouse.hold(tab, hilltop, 2s)
  without_zoom = saved_work(tab).ground
  click_and_wait(tab, "Undo")
  mouse.press(tab, hilltop)
  wait(1s)
  for _ in 0..4 { tab.press("+") }
  wait(1s)
  mouse.lift(tab)
  ground = saved_work(tab).ground
  expect ground == without_zoom and greatest_rise(ground, mountain.ground(1)) == 5850
  expect field_count(tab) == 303
}

test "New mountain ends a stroke, which is a step of its own on the old mountain" {
  set_time_limit(20m)
  tab = open_grown()
  tab.click("Raise")
  mouse.press(tab, hilltop)
  wait(1s)
  tab.press_in("New mountain", "enter")
  wait(2s)
  mouse.lift(tab)
  expect saved_work(tab).ground == mountain.ground(2) and totals(tab) == "No spring yet"
  expect tab.texts(css("[aria-pressed=true]")) == ["Spring"]

  click_and_wait(tab, "Undo")
  expect field_count(tab) == 303
  expect greatest_rise(saved_work(tab).ground, mountain.ground(1)) == 2850
  click_and_wait(tab, "Undo")
  expect saved_work(tab).ground == mountain.ground(1) and tab.is_disabled("Undo")
}

// ## Two fingers

// Most of these have a twin tab that's spared the gesture, and the heading's figures show whether
// the two mountains have come to differ.

test "a pinch zooms about its middle, and doesn't use the tool" {
  set_time_limit(20m)
  (tab, twin, world) = (open(), open(), World())
  (pool, middle) = (pixel_on(world, pool_cells(world)[1]), window / 2 - vec2(0, 60))
  tap_and_wait(twin, pool)
  tab.click(each("Touch", "Spring", "Raise"))
  finger.press(tab, middle - vec2(40, 0))
  second_finger.press(tab, middle + vec2(40, 0))
  finger.move(tab, middle - vec2(120, 0))
  second_finger.move(tab, middle + vec2(120, 0))
  wait(1s)
  finger.lift(tab)
  second_finger.lift(tab)
  wait(2s)
  expect totals(tab) == totals(twin) and tab.count(css("aside")) == 0
  expect tab.texts(css(".toasts")) == twin.texts(css(".toasts"))

  tab.click("Touch")
  tap_and_wait(tab, middle + (pool - middle) * 3)
  expect twin.count(css("aside")) == 1 and tab.texts(css("aside h2")) == twin.texts(css("aside h2"))
}

test "a pinch whose second finger is a little late doesn't use the brush" {
  set_time_limit(20m)
  (tab, twin) = (open(), open())
  for each_tab in [tab, twin] { each_tab.set_frame_rate(20) }
  wait(250ms)
  tab.click("Raise")
  finger.press(tab, window / 2)
  wait(150ms)
  second_finger.press(tab, window / 2 + vec2(80, 0))
  wait(250ms)
  expect totals(tab) == totals(twin)
}

test "whatever the tool, a finger that slides on its way to a pinch changes nothing" {
  set_time_limit(20m)
  (tab, twin, start) = (open(), open(), vec2(700, 330))
  for each_tab in [tab, twin] { each_tab.set_frame_rate(20) }
  wait(250ms)
  tab.click(each("Spring", "Lower", "Flatten"))
  finger.press(tab, start)
  finger.move(tab, start - vec2(40, 0))
  wait(200ms)
  second_finger.press(tab, start + vec2(80, 0))
  wait(250ms)
  finger.lift(tab)
  second_finger.lift(tab)
  wait(250ms)
  expect totals(tab) == totals(twin)
}

test "a second finger ends a brush stroke, which the first can't take up again" {
  set_time_limit(20m)
  (tab, twin, world) = (open(), open(), World())
  pool = pixel_on(world, pool_cells(world)[8])
  wait(250ms)
  untouched = totals(tab)
  for each_tab in [tab, twin] {
    each_tab.click("Raise")
    finger.press(each_tab, pool)
  }

  wait(1s)
  expect totals(tab) != untouched
  second_finger.press(tab, pool + vec2(80, 0))
  finger.lift(twin)
  wait(1s)
  second_finger.lift(tab)
  finger.move(tab, pool + vec2(0, -40))
  wait(2s)
  expect totals(tab) == totals(twin)
}

test "an interrupted touch ends a brush stroke" {
  set_time_limit(20m)
  (tab, twin) = (open(), open())
  for each_tab in [tab, twin] {
    each_tab.click("Lower")
    finger.press(each_tab, window / 2)
  }

  wait(1s)
  held = totals(tab)
  tab.cancel_touch()
  finger.lift(twin)
  wait(2s)
  expect totals(tab) == totals(twin) and totals(tab) != held
}

test "a second finger ends a route, and the finger that's left adds no stakes to it" {
  set_time_limit(20m)
  (tab, twin) = (open(), open())
  (start, end) = (vec2(330, 260), vec2(300, 300))
  for each_tab in [tab, twin] {
    each_tab.click("New mountain")
    finger.press(each_tab, start)
    finger.move(each_tab, end)
  }

  // Any sooner, and it would be a pinch.
  wait(500ms)
  finger.lift(twin)
  second_finger.press(tab, end + vec2(80, 0))
  second_finger.lift(tab)
  finger.move(tab, vec2(90, 420))
  wait(10s)
  expect totals(tab) == totals(twin) and totals(tab).contains(" fields")
}

test "a quick swipe leads a spring just as a mouse does" {
  set_time_limit(20m)
  (tab, twin, start, step) = (open(), open(), vec2(330, 260), vec2(-24, 16))
  for each_tab in [tab, twin] { each_tab.click("New mountain") }
  finger.press(tab, start)
  finger.move(tab, start + step * 8)
  finger.lift(tab)
  mouse.press(twin, start)
  for k in 1..=8 { mouse.move(twin, start + step * F32(k)) }
  mouse.lift(twin)
  wait(10s)
  expect totals(tab) == totals(twin) and totals(tab).contains(" fields")
}

test "fingers that meet at a point leave a view that can still be used" {
  set_time_limit(20m)
  (tab, world, middle) = (open(), World(), window / 2)
  finger.press(tab, middle)
  second_finger.press(tab, middle)
  second_finger.move(tab, middle + vec2(16, 0))
  second_finger.move(tab, middle)
  finger.lift(tab)
  second_finger.lift(tab)

  // This key zooms all the way out.
  tab.press("0")
  tap_and_wait(tab, pixel_on(world, pool_cells(world)[1]))
  expect tab.count(css("aside")) == 1
}
