import shading { vec2 }
import test_tabs { css, wait }
import ./tabs { open, open_grown, pixel_on, pool_cells, tap_and_wait, totals, world_after }
import ./world { World }

with test_tabs

test "the heading counts the fields, their land and the spare water as they grow" {
  set_time_limit(20m)
  (tab, hillside) = (open(), world_after(5).estate.hillside)
  wait(5250ms)
  area = hillside.owners.count(owner => owner is not none)
  expect 10_000 < area < 40_000
  hectares = (F64(area) / 10_000.0).to_fixed(2)
  expect totals(tab)
    == "{hillside.fields.size} fields · {hectares} hectares · {(50_000 - area) / 500}% of the water to spare"
}

test "the first field's card passes on all the other fields' water, and keeps up as that changes" {
  set_time_limit(20m)
  tab = open()
  var world = World()
  tap_and_wait(tab, pixel_on(world, world.estate.hillside.fields[0].inlet.to))
  expect tab.texts(css("aside h2, aside p")) == ["Field 1", "Watered straight from the spring"]
  expect tab.texts(css("aside dt"))
    == ["Area", "Level", "Earth cut", "Earth filled", "Highest wall", "Drinks", "Passes on"]

  tab.type("Flow", "20")
  wait(5s)
  world.obey(:set_flow(20_000))
  world.pass_time(5.0)
  below = world.estate.hillside.owners.count(owner => owner is some(field) and field > 0)
  expect tab.texts(css("aside dd")).last() == "{(below * 10).with_commas()} L a day"
}

test "a touched field's card has its figures, until the sky is touched" {
  set_time_limit(20m)
  (tab, world) = (open(), World())
  cell = pool_cells(world)[3]
  field = FieldReport.of(
    world.estate.hillside,
    world.estate.hillside.owners[cell] else panic("a pool is in a field"),
  )
  tap_and_wait(tab, pixel_on(world, cell))
  expect tab.texts(css("aside h2, aside p, aside dd")) == [
    "Field {field.number}",
    "Watered through {field.fields_above} fields above it",
    "{field.area} m²",
    "{(F64(field.level) / 1000.0).to_fixed(1)} m",
    "{field.cut.with_commas()} L",
    "{field.cut.with_commas()} L",
    "{(F64(field.highest_wall) / 1000.0).to_fixed(1)} m of 3.0 m",
    "{(field.area * 10).with_commas()} L a day",
    "{field.passes_on.with_commas()} L a day",
  ]

  tap_and_wait(tab, vec2(400, 20))
  expect tab.count(css("aside")) == 0
}

test "a grown first visit has these figures for its second field" {
  set_time_limit(20m)
  tab = open_grown()
  tap_and_wait(tab, vec2(440, 260))
  expect tab.texts(css("aside h2, aside p, aside dd")) == [
    "Field 2",
    "Watered through 1 field above it",
    "525 m²",
    "69.2 m",
    "110,605 L",
    "110,605 L",
    "1.5 m of 3.0 m",
    "5,250 L a day",
    "493,160 L a day",
  ]
}
