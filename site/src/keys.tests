import test_tabs { css, wait }
import ./tabs { open, pixel_on, pool_cells, tap, window }
import ./world { World }

with test_tabs

test "digits choose the tools, the arrows pan, and Escape puts out a chain" {
  set_time_limit(20m)
  (tab, world) = (open(), World())
  tab.press("4")
  expect tab.texts(css("[aria-pressed=true]")) == ["Lower"]
  tab.press("1")

  pool = pixel_on(world, pool_cells(world)[1])
  tap(tab, pool)
  title = tab.texts(css("aside h2"))
  tab.press("escape")
  wait(250ms)
  expect title.size == 1 and tab.count(css("aside")) == 0

  for _ in 0..12 { tab.press("+") }
  for _ in 0..6 { tab.press("up") }
  for _ in 0..3 { tab.press("left") }
  tap(tab, window / 2 + (pool - window / 2) * 5 + window * vec2(0.3, 0.6))
  expect tab.texts(css("aside h2")) == title
}

test "the keys still move the camera after a tool's button is clicked" {
  set_time_limit(20m)
  (tab, world) = (open(), World())
  tab.click("Touch")
  for _ in 0..12 { tab.press("+") }
  for _ in 0..6 { tab.press("up") }
  for _ in 0..3 { tab.press("left") }
  cell = pool_cells(world)[1]
  tap(tab, window / 2 + (pixel_on(world, cell) - window / 2) * 5 + window * vec2(0.3, 0.6))
  field = world.estate.hillside.owners[cell] else panic("a pool is in a field")
  expect tab.texts(css("aside h2")) == ["Field {field + 1}"]
}
