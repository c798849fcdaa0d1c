// Gestures with two fingers. Each test has a twin tab that's spared the gesture, and the heading's
// figures show whether the two mountains have come to differ.
import shading { vec2 }
import test_tabs { css, wait }
import ./pointers { finger, mouse, second_finger }
import ./tabs { open, pixel_on, pool_cells, tap_and_wait, totals, window }
import ./world { World }

with test_tabs

test "a pinch zooms about its middle, and doesn't use the tool" {
  set_time_limit(20m)
  (tab, twin, world) = (open(), open(), World())
  (pool, middle) = (pixel_on(world, pool_cells(world)[1]), window / 2 - vec2(0, 60))
  tap_and_wait(twin, pool)
  tab.click(each("Touch", "Spring", "Raise"))
  finger.press(tab, middle - vec2(40, 0))
  second_finger.press(tab, middle + vec2(40, 0))
  finger.move(tab, middle - vec2(120, 0))
  second_finger.move(tab, middle + vec2(120, 0))
  wait(1s)
  finger.lift(tab)
  second_finger.lift(tab)
  wait(2s)
  expect totals(tab) == totals(twin) and tab.count(css("aside")) == 0
  expect tab.texts(css(".toasts")) == twin.texts(css(".toasts"))

  tab.click("Touch")
  tap_and_wait(tab, middle + (pool - middle) * 3)
  expect twin.count(css("aside")) == 1 and tab.texts(css("aside h2")) == twin.texts(css("aside h2"))
}

test "a pinch whose second finger is a little late doesn't use the brush" {
  set_time_limit(20m)
  (tab, twin) = (open(), open())
  for each_tab in [tab, twin] { each_tab.set_frame_rate(20) }
  wait(250ms)
  tab.click("Raise")
  finger.press(tab, window / 2)
  wait(150ms)
  second_finger.press(tab, window / 2 + vec2(80, 0))
  wait(250ms)
  expect totals(tab) == totals(twin)
}

test "whatever the tool, a finger that slides on its way to a pinch changes nothing" {
  set_time_limit(20m)
  (tab, twin, start) = (open(), open(), vec2(700, 330))
  for each_tab in [tab, twin] { each_tab.set_frame_rate(20) }
  wait(250ms)
  tab.click(each("Spring", "Lower", "Flatten"))
  finger.press(tab, start)
  finger.move(tab, start - vec2(40, 0))
  wait(200ms)
  second_finger.press(tab, start + vec2(80, 0))
  wait(250ms)
  finger.lift(tab)
  second_finger.lift(tab)
  wait(250ms)
  expect totals(tab) == totals(twin)
}

test "a second finger ends a brush stroke, which the first can't take up again" {
  set_time_limit(20m)
  (tab, twin, world) = (open(), open(), World())
  pool = pixel_on(world, pool_cells(world)[8])
  wait(250ms)
  untouched = totals(tab)
  for each_tab in [tab, twin] {
    each_tab.click("Raise")
    finger.press(each_tab, pool)
  }

  wait(1s)
  expect totals(tab) != untouched
  second_finger.press(tab, pool + vec2(80, 0))
  finger.lift(twin)
  wait(1s)
  second_finger.lift(tab)
  finger.move(tab, pool + vec2(0, -40))
  wait(2s)
  expect totals(tab) == totals(twin)
}

test "an interrupted touch ends a brush stroke" {
  set_time_limit(20m)
  (tab, twin) = (open(), open())
  for each_tab in [tab, twin] {
    each_tab.click("Lower")
    finger.press(each_tab, window / 2)
  }

  wait(1s)
  held = totals(tab)
  tab.cancel_touch()
  finger.lift(twin)
  wait(2s)
  expect totals(tab) == totals(twin) and totals(tab) != held
}

test "a second finger ends a route, and the finger that's left adds no stakes to it" {
  set_time_limit(20m)
  (tab, twin) = (open(), open())
  (start, end) = (vec2(330, 260), vec2(300, 300))
  for each_tab in [tab, twin] {
    each_tab.click("New mountain")
    finger.press(each_tab, start)
    finger.move(each_tab, end)
  }

  // Any sooner, and it would be a pinch.
  wait(500ms)
  finger.lift(twin)
  second_finger.press(tab, end + vec2(80, 0))
  second_finger.lift(tab)
  finger.move(tab, vec2(90, 420))
  wait(10s)
  expect totals(tab) == totals(twin) and totals(tab).contains(" fields")
}

test "a quick swipe leads a spring just as a mouse does" {
  set_time_limit(20m)
  (tab, twin, start, step) = (open(), open(), vec2(330, 260), vec2(-24, 16))
  for each_tab in [tab, twin] { each_tab.click("New mountain") }
  finger.press(tab, start)
  finger.move(tab, start + step * 8)
  finger.lift(tab)
  mouse.press(twin, start)
  for k in 1..=8 { mouse.move(twin, start + step * F32(k)) }
  mouse.lift(twin)
  wait(10s)
  expect totals(tab) == totals(twin) and totals(tab).contains(" fields")
}

test "fingers that meet at a point leave a view that can still be used" {
  set_time_limit(20m)
  (tab, world, middle) = (open(), World(), window / 2)
  finger.press(tab, middle)
  second_finger.press(tab, middle)
  second_finger.move(tab, middle + vec2(16, 0))
  second_finger.move(tab, middle)
  finger.lift(tab)
  second_finger.lift(tab)

  // This key zooms all the way out.
  tab.press("0")
  tap_and_wait(tab, pixel_on(world, pool_cells(world)[1]))
  expect tab.count(css("aside")) == 1
}
