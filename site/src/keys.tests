import shading { Vec2 }
import test_tabs { BrowserTab, css, wait }
import ./pointers { mouse }
import ./tabs { open, pixel_on, pool_cells, press_and_wait, tap_and_wait, totals, window }
import ./world { World }

with test_tabs

test "digits choose the tools, the arrows pan, and Escape puts out a chain" {
  set_time_limit(20m)
  (tab, world) = (open(), World())
  tab.press("4")
  expect tab.texts(css("[aria-pressed=true]")) == ["Lower"]
  tab.press("1")

  pool = pixel_on(world, pool_cells(world)[1])
  tap_and_wait(tab, pool)
  title = tab.texts(css("aside h2"))
  press_and_wait(tab, "escape")
  expect title.size == 1 and tab.count(css("aside")) == 0

  for _ in 0..12 { tab.press("+") }
  for _ in 0..6 { tab.press("up") }
  for _ in 0..3 { tab.press("left") }
  tap_and_wait(tab, window / 2 + (pool - window / 2) * 5 + window * vec2(0.3, 0.6))
  expect tab.texts(css("aside h2")) == title
}

test "the keys still move the camera after a tool's button is clicked" {
  set_time_limit(20m)
  (tab, world) = (open(), World())
  tab.click("Touch")
  for _ in 0..12 { tab.press("+") }
  for _ in 0..6 { tab.press("up") }
  for _ in 0..3 { tab.press("left") }
  cell = pool_cells(world)[1]
  tap_and_wait(tab, window / 2 + (pixel_on(world, cell) - window / 2) * 5 + window * vec2(0.3, 0.6))
  field = world.estate.hillside.owners[cell] else panic("a pool is in a field")
  expect tab.texts(css("aside h2")) == ["Field {field + 1}"]
}

test "whatever has the focus, + zooms, and an arrow moves either the camera or the slider" {
  set_time_limit(20m)
  (tab, world, middle) = (open(), World(), window / 2)
  cell = pool_cells(world).min_by(pool => (pixel_on(world, pool) - middle).length())
    else panic("there are pools")
  field = world.estate.hillside.owners[cell] else panic("a pool is in a field")
  tap_and_wait(tab, pixel_on(world, pool_cells(world)[0]))

  control = each("Spring", "Flow", "New mountain", "Close")
  tab.focus(control)
  for _ in 0..12 { tab.press("+") }
  tab.press("up")
  (shift, flow) = if control == "Flow" { (vec2(0, 0), "520") } else { (vec2(0, 60), "500") }
  tap_and_wait(tab, middle + (pixel_on(world, cell) - middle) * 5 + shift)
  expect tab.texts(css("aside h2")) == ["Field {field + 1}"] and tab.value("Flow") == flow
}

test "a field can be touched with the keyboard alone" {
  set_time_limit(20m)
  tab = open()
  tab.press("tab")
  press_and_wait(tab, "enter")
  expect tab.count(css("aside")) == 1
}

// Presses an arrow some times, and moves the twin's mouse as far, in steps of a sixtieth of the
// window.
fn move_both(
  tab: BrowserTab,
  twin: BrowserTab,
  edit pixel: Vec2,
  key: Str,
  step: Vec2,
  times: Int,
) {
  for _ in 0..times {
    tab.press(key)
    pixel += step * window / 60
    mouse.move(twin, pixel)
  }
}

test "with each tool, the keys do just what a mouse does" {
  set_time_limit(20m)
  (tab, twin, idle, digit) = (open(), open(), open(), each("1", "2", "3", "4", "5"))
  var pixel = window / 2
  for each_tab in [tab, twin, idle] { each_tab.press(digit) }
  tab.press("tab")
  move_both(tab, twin, edit pixel, "right", vec2(1, 0), 14)

  // This is a drag from open ground to the edge of the fields, and then a tap among them.
  tab.key_down("enter")
  twin.pointer_down()
  move_both(tab, twin, edit pixel, "down", vec2(0, 1), 6)
  tab.key_repeat("enter")
  move_both(tab, twin, edit pixel, "left", vec2(-1, 0), 8)
  wait(1s)
  tab.key_up("enter")
  twin.pointer_up()
  move_both(tab, twin, edit pixel, "left", vec2(-1, 0), 8)
  move_both(tab, twin, edit pixel, "up", vec2(0, -1), 8)
  tab.press("space")
  tap_and_wait(twin, pixel)
  wait(3s)
  shown = css("#totals, aside, .toasts")
  expect tab.texts(shown) == twin.texts(shown) and tab.texts(shown) != idle.texts(shown)
}

test "a stroke ends if the crosshair loses the focus, and the mouse can then begin another" {
  set_time_limit(20m)
  (tab, twin) = (open(), open())
  for each_tab in [tab, twin] {
    each_tab.press("3")
    each_tab.press("tab")
    each_tab.key_down("enter")
  }

  wait(1s)
  tab.focus("Flow")
  twin.key_up("enter")
  wait(2s)
  regrown = totals(tab)
  expect regrown == totals(twin)

  for each_tab in [tab, twin] { mouse.press(each_tab, vec2(300, 300)) }

  wait(1s)
  expect totals(tab) == totals(twin) and totals(tab) != regrown
}

test "at the edge of the window, the arrows move the camera" {
  set_time_limit(20m)
  (tab, world, middle) = (open(), World(), window / 2)
  tab.press("tab")
  for _ in 0..12 { tab.press("+") }
  for _ in 0..29 + 6 { tab.press("up") }
  cell = pool_cells(world)[1]
  for _ in 0..29 + 3 { tab.press("left") }
  tap_and_wait(tab, middle + (pixel_on(world, cell) - middle) * 5 + window * vec2(0.3, 0.6))
  field = world.estate.hillside.owners[cell] else panic("a pool is in a field")
  expect tab.texts(css("aside h2")) == ["Field {field + 1}"]
}
