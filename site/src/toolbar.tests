import shading { vec2 }
import test_tabs { css, wait }
import ./land/brush { brush_radius }
import ./land/places { cell_near }
import ./pointers { mouse }
import ./tabs {
  brightness, click_and_wait, drag, field_count, has_stake, look_after, notices, open, open_grown,
  pixel_on, pool_cells, saved_work, tap_and_wait, totals,
}
import ./world { World }

with test_tabs

test "a weaker spring waters less land, and the totals say so" {
  set_time_limit(20m)
  tab = open()
  tab.type("Flow", "100")
  wait(10s)
  expect tab.is_visible("Each spring: 100 m³ a day")
  expect totals(tab).ends_with(" fields · 1.00 hectares · 0% of the water to spare")
}

test "a spring on a new mountain has the flow that the slider shows" {
  set_time_limit(20m)
  tab = open()
  expect tab.is_visible("Each spring: 500 m³ a day") and tab.value("Flow") == "500"
  tab.type("Flow", "40")
  tab.click("New mountain")
  tap_and_wait(tab, vec2(330, 260))
  wait(20s)
  expect tab.is_visible("Each spring: 40 m³ a day")
  expect totals(tab).ends_with(" fields · 0.40 hectares · 0% of the water to spare")
}

test "a new mountain is bare until a spring is marked, and a drag stakes out its route" {
  set_time_limit(20m)
  tab = open()
  tab.click("New mountain")
  tap_and_wait(tab, vec2(100, 110))
  expect totals(tab) == "No spring yet" and tab.is_visible("A spring has to be on the mountain.")

  (start, end) = (vec2(330, 260), vec2(90, 420))
  mouse.press(tab, start)
  mouse.move(tab, end)
  mouse.lift(tab)
  look_after(tab, 0s)
  expect has_stake(tab, end) and not has_stake(tab, end + vec2(12, 0))

  wait(20s)
  tab.click("Touch")
  tap_and_wait(tab, start + vec2(0, 12))
  expect tab.count(css("aside")) == 1
}

test "a spring can't be marked among the fields, and the page says why" {
  set_time_limit(20m)
  tab = open_grown()
  tab.click("Spring")
  tap_and_wait(tab, vec2(440, 300))
  expect notices(tab) == ["A spring needs open ground below it that isn't too steep or too flat."]
  expect field_count(tab) == 303 and tab.is_disabled("Undo")
}

test "a seventh spring is refused with a notice, and isn't a step" {
  set_time_limit(20m)
  tab = open()
  tab.click("New mountain")
  for x in 150..=750 by 120 { tap_and_wait(tab, vec2(F32(x), 400)) }
  expect saved_work(tab).springs.size == 6 and notices(tab).is_empty()
  tap_and_wait(tab, vec2(600, 220))
  expect notices(tab) == ["A mountain has at most 6 springs. Tap one to stop it."]
  expect saved_work(tab).springs.size == 6
  click_and_wait(tab, "Undo")
  expect saved_work(tab).springs.size == 5
}

test "a brush shows its ring, clears the fields under it, and piles the ground against the sky" {
  set_time_limit(20m)
  (tab, world) = (open(), World())
  (pool, ridge) = (pixel_on(world, pool_cells(world)[8]), vec2(860, 300))
  look_after(tab, 0s)
  expect brightness(tab, pool) > 120 and brightness(tab, ridge - vec2(0, 48)) > 150

  tab.click("Raise")
  drag(tab, pool, pool + vec2(1, 0))
  mouse.press(tab, ridge)
  wait(14s)
  mouse.move(tab, pixel_on(world, cell_near(vec2(310, 190))))
  look_after(tab, 0s)
  expect brightness(tab, pool) < 110 and brightness(tab, ridge - vec2(0, 48)) < 110
  ring = pixel_on(world, cell_near(vec2(310 + brush_radius, 190)))
  expect [-2, -1, 0, 1].any(shift => brightness(tab, ring + vec2(F32(shift), 0)) > 190)
}
