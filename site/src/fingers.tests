// Gestures with two fingers. Each test has a twin tab that's spared the gesture, and the heading's
// figures show whether the two mountains have come to differ.
import shading { Vec2, vec2 }
import test_tabs { BrowserTab, css, wait }
import ./tabs { open, pixel_on, point, pool_cells, tap_and_wait, totals, window }
import ./world { World }

with test_tabs

fn put(tab: BrowserTab, finger: Int, pixel: Vec2) {
  tab.finger_down(css("canvas"), F64(pixel.x), F64(pixel.y), finger: finger)
}

fn slide(tab: BrowserTab, finger: Int, pixel: Vec2) {
  tab.finger_move(css("canvas"), F64(pixel.x), F64(pixel.y), finger: finger)
}

test "a pinch zooms about its middle, and doesn't use the tool" {
  set_time_limit(20m)
  (tab, twin, world) = (open(), open(), World())
  (pool, middle) = (pixel_on(world, pool_cells(world)[1]), window / 2 - vec2(0, 60))
  tap_and_wait(twin, pool)
  tab.click(each("Touch", "Spring", "Raise"))
  put(tab, 1, middle - vec2(40, 0))
  put(tab, 2, middle + vec2(40, 0))
  slide(tab, 1, middle - vec2(120, 0))
  slide(tab, 2, middle + vec2(120, 0))
  wait(1s)
  tab.finger_up(1)
  tab.finger_up(2)
  wait(2s)
  expect totals(tab) == totals(twin) and tab.count(css("aside")) == 0
  expect tab.texts(css(".toasts")) == twin.texts(css(".toasts"))

  tab.click("Touch")
  tap_and_wait(tab, middle + (pool - middle) * 3)
  expect twin.count(css("aside")) == 1 and tab.texts(css("aside h2")) == twin.texts(css("aside h2"))
}

test "a pinch whose second finger is a little late doesn't use the brush" {
  set_time_limit(20m)
  (tab, twin) = (open(), open())
  for each_tab in [tab, twin] { each_tab.set_frame_rate(20) }
  wait(250ms)
  tab.click("Raise")
  put(tab, 1, window / 2)
  wait(150ms)
  put(tab, 2, window / 2 + vec2(80, 0))
  wait(250ms)
  expect totals(tab) == totals(twin)
}

test "whatever the tool, a finger that slides on its way to a pinch changes nothing" {
  set_time_limit(20m)
  (tab, twin, start) = (open(), open(), vec2(700, 330))
  for each_tab in [tab, twin] { each_tab.set_frame_rate(20) }
  wait(250ms)
  tab.click(each("Spring", "Lower", "Flatten"))
  put(tab, 1, start)
  slide(tab, 1, start - vec2(40, 0))
  wait(200ms)
  put(tab, 2, start + vec2(80, 0))
  wait(250ms)
  tab.finger_up(1)
  tab.finger_up(2)
  wait(250ms)
  expect totals(tab) == totals(twin)
}

test "a second finger ends a brush stroke, which the first can't take up again" {
  set_time_limit(20m)
  (tab, twin, world) = (open(), open(), World())
  pool = pixel_on(world, pool_cells(world)[8])
  wait(250ms)
  untouched = totals(tab)
  for each_tab in [tab, twin] {
    each_tab.click("Raise")
    put(each_tab, 1, pool)
  }

  wait(1s)
  expect totals(tab) != untouched
  put(tab, 2, pool + vec2(80, 0))
  twin.finger_up(1)
  wait(1s)
  tab.finger_up(2)
  slide(tab, 1, pool + vec2(0, -40))
  wait(2s)
  expect totals(tab) == totals(twin)
}

test "an interrupted touch ends a brush stroke" {
  set_time_limit(20m)
  (tab, twin) = (open(), open())
  for each_tab in [tab, twin] {
    each_tab.click("Lower")
    put(each_tab, 1, window / 2)
  }

  wait(1s)
  held = totals(tab)
  tab.cancel_touch()
  twin.finger_up(1)
  wait(2s)
  expect totals(tab) == totals(twin) and totals(tab) != held
}

test "a second finger ends a route, and the finger that's left adds no stakes to it" {
  set_time_limit(20m)
  (tab, twin) = (open(), open())
  (start, end) = (vec2(330, 260), vec2(300, 300))
  for each_tab in [tab, twin] {
    each_tab.click("New mountain")
    put(each_tab, 1, start)
    slide(each_tab, 1, end)
  }

  // Any sooner, and it would be a pinch.
  wait(500ms)
  twin.finger_up(1)
  put(tab, 2, end + vec2(80, 0))
  tab.finger_up(2)
  slide(tab, 1, vec2(90, 420))
  wait(10s)
  expect totals(tab) == totals(twin) and totals(tab).contains(" fields")
}

test "a quick swipe leads a spring just as a mouse does" {
  set_time_limit(20m)
  (tab, twin, start, step) = (open(), open(), vec2(330, 260), vec2(-24, 16))
  for each_tab in [tab, twin] { each_tab.click("New mountain") }
  put(tab, 1, start)
  slide(tab, 1, start + step * 8)
  tab.finger_up(1)
  point(twin, start)
  twin.pointer_down()
  for k in 1..=8 { point(twin, start + step * F32(k)) }
  twin.pointer_up()
  wait(10s)
  expect totals(tab) == totals(twin) and totals(tab).contains(" fields")
}

test "fingers that meet at a point leave a view that can still be used" {
  set_time_limit(20m)
  (tab, world, middle) = (open(), World(), window / 2)
  put(tab, 1, middle)
  put(tab, 2, middle)
  slide(tab, 2, middle + vec2(16, 0))
  slide(tab, 2, middle)
  tab.finger_up(1)
  tab.finger_up(2)

  // This key zooms all the way out.
  tab.press("0")
  tap_and_wait(tab, pixel_on(world, pool_cells(world)[1]))
  expect tab.count(css("aside")) == 1
}
