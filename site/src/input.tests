import test_tabs { BrowserTab, css }
import ./picture/chain { Touch }
import ./report { FieldReport }
import ./tabs {
  color, drag, look_after, open, pixel_at, pixel_on, pool_cells, tap_and_wait, window,
}
import ./world { World }

with test_tabs

fn is_lit(tab: BrowserTab, pixel: Vec2) -> Bool {
  seen = color(tab, pixel)
  seen.g > 150 and seen.g > seen.r + 15
}

test "touching a field lights the chain that waters it, and no other field" {
  set_time_limit(20m)
  (tab, world) = (open(), World())
  (hillside, pools) = (world.estate.hillside, pool_cells(world))
  touched = pools[pools.size * 2 / 3]
  field = hillside.owners[touched] else panic("a pool is in a field")
  tap_and_wait(tab, pixel_on(world, touched))
  look_after(tab, 3s)

  links = hillside.water.chain(field)
  expect pools.count(cell => links.any(link => hillside.owners[cell] == link)) >= 3
  for cell in pools {
    expect is_lit(tab, pixel_on(world, cell)) == links.any(link => hillside.owners[cell] == link)
  }

  // The thread is white, where the fields around it have hardly any red.
  beads = chain.thread(Touch { field, at: 0 }, hillside)
  for k in 20..beads.size by 40 { expect color(tab, pixel_at(world, beads[k].spot)).r > 170 }
}

test "a touched field's card has its figures, until the sky is touched" {
  set_time_limit(20m)
  (tab, world) = (open(), World())
  cell = pool_cells(world)[3]
  field = FieldReport.of(
    world.estate.hillside,
    world.estate.hillside.owners[cell] else panic("a pool is in a field"),
  )
  tap_and_wait(tab, pixel_on(world, cell))
  expect tab.texts(css("aside h2, aside p, aside dd")) == [
    "Field {field.number}",
    "Watered through {field.fields_above} fields above it",
    "{field.area} m²",
    "{(F64(field.level) / 1000.0).to_fixed(1)} m",
    "{field.cut.with_commas()} L",
    "{field.cut.with_commas()} L",
    "{(F64(field.highest_wall) / 1000.0).to_fixed(1)} m of 3.0 m",
    "{(field.area * 10).with_commas()} L a day",
    "{field.passes_on.with_commas()} L a day",
  ]

  tap_and_wait(tab, vec2(400, 20))
  expect tab.count(css("aside")) == 0
}

test "the wheel zooms and a drag pans, and a touch still lights the field that's under it" {
  set_time_limit(20m)
  (tab, world) = (open(), World())
  (cell, middle) = (pool_cells(world)[1], window / 2)
  tap_and_wait(tab, pixel_on(world, cell))
  title = tab.texts(css("aside h2"))
  tab.click("Close")

  // The wheel turns over the middle of the window, as far as the closest zoom.
  for _ in 0..30 { tab.scroll_by(css("canvas"), 0.0, -200.0) }
  drag(tab, vec2(300, 100), vec2(500, 400))
  expect tab.count(css("aside")) == 0

  moved = middle + (pixel_on(world, cell) - middle) * 5 + vec2(200, 300)
  tap_and_wait(tab, moved)
  look_after(tab, 2s)
  expect title.size == 1 and tab.texts(css("aside h2")) == title and is_lit(tab, moved)
}
