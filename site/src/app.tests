import shading { Vec2, vec2 }
import test_tabs { css, open_tab, wait }
import ./land/places { center_of, meters }
import ./pointers { mouse }
import ./tabs {
  brightness, click_and_wait, color, drag, field_count, first_spring, has_stake, is_lit, look_after,
  notices, open, open_grown, pixel_of, pixel_on, pool_cells, saved_work, tap_and_wait, totals,
  world_after,
}
import ./rules/grid

with test_tabs

test "a browser without WebGPU is told so" {
  expect open_tab("/").is_visible("This page needs WebGPU.")
}

test "README.md's example gives a mountain, a spring, a lead and a lit chain" {
  set_time_limit(20m)
  (tab, spring, end, pool) = (open(), vec2(600, 220), vec2(360, 380), vec2(435, 262))
  click_and_wait(tab, "New mountain")
  expect totals(tab) == "No spring yet" and tab.texts(css("[aria-pressed=true]")) == ["Spring"]
  tap_and_wait(tab, spring)
  wait(3s)
  expect field_count(tab) > 0

  drag(tab, spring, end)
  look_after(tab, 0s)
  expect has_stake(tab, end) and saved_work(tab).springs.size == 1
  wait(30s)
  tab.click("Touch")
  tap_and_wait(tab, pool)
  look_after(tab, 2s)
  expect tab.count(css("aside")) == 1 and is_lit(tab, pool) and notices(tab).is_empty()
}

test "the sky is blue at noon, red at sunset and dark at night, and the fields mirror it" {
  set_time_limit(20m)
  (tab, world) = (open(), World())
  pools = pool_cells(world)[..9].map(cell => pixel_on(world, cell))
  look_after(tab, 45s)
  expect color(tab, vec2(60, 30)).b > max(color(tab, vec2(60, 30)).r, 180)
  expect pools.count(pool => color(tab, pool).b > color(tab, pool).r) >= 5

  look_after(tab, 52s)
  expect color(tab, vec2(800, 110)).r > color(tab, vec2(800, 110)).b + 40
  expect pools.all(pool => color(tab, pool).r > color(tab, pool).b + 30)

  look_after(tab, 22s)
  expect brightness(tab, vec2(60, 30)) < 100
  expect pools.count(pool => brightness(tab, pool) < 110) >= 7
}

test "fields are bright, and have dark walls below them" {
  set_time_limit(20m)
  (tab, world) = (open(), World())
  look_after(tab, 0s)
  expect pool_cells(world)[..9].all(cell => brightness(tab, pixel_on(world, cell)) > 120)

  // These are the fronts of some old fields, where the next cell is in a lower one.
  hillside = world.estate.hillside
  fronts = hillside.fields[..40]
    .filter(field => field.inlet.to == field.inlet.from + 384)
    .map(field => field.inlet.from + 3)
    .filter(cell => hillside.surface[cell] - hillside.surface[cell + 384] > 1000)
  walls = fronts.map(
    cell => pixel_of(world, center_of(cell) + vec2(0, 0.5), meters(hillside.surface[cell]) - 0.6)
  )
  expect walls.size >= 5 and walls.count(wall => brightness(tab, wall) < 100) * 4 >= walls.size * 3
}

test "the picture comes back after the GPU is lost" {
  set_time_limit(20m)
  (tab, world) = (open(), World())
  look_after(tab, 0s)
  tab.lose_gpu(missing_for: 1s)
  look_after(tab, 5s)
  expect brightness(tab, pixel_on(world, pool_cells(world)[0])) > 120
}

test "a tap that's made while the GPU is lost takes effect when it returns" {
  set_time_limit(20m)
  tab = open_grown()
  tab.click("Spring")
  tab.lose_gpu(missing_for: 8s)
  wait(1s)
  mouse.hold(tab, first_spring, 0s)
  wait(2s)
  expect tab.is_visible("This page needs WebGPU.")
  wait(10s)
  expect totals(tab) == "No spring yet"
  click_and_wait(tab, "Undo")
  expect field_count(tab) == 303
}

test "the fields turn green in summer" {
  set_time_limit(20m)
  (tab, world) = (open(), World())
  look_after(tab, 163s)
  pools = pool_cells(world)[..9].map(cell => color(tab, pixel_on(world, cell)))
  expect pools.count(pool => pool.g > pool.r and pool.g > pool.b + 60) >= 6
}

test "a new field creeps along its contour, over ground that's still grass ahead of it" {
  set_time_limit(20m)
  (tab, world) = (open(), world_after(30))
  hillside = world.estate.hillside
  var ahead = List<Vec2>()
  for k, field in hillside.fields {
    for patch in field.terrace.patches {
      is_inside = grid.around(patch.cell).all(other => hillside.owners[other] == k)
      if is_inside and world.estate.layouts[k].dug_at(center_of(patch.cell)) > world.now() + 0.5 {
        ahead.push(pixel_on(world, patch.cell))
      }
    }
  }

  expect ahead.size > 50

  // A tree or a wall stands in front of a few of these.
  samples = List.filled_by(12, k => ahead[k * ahead.size / 12])
  look_after(tab, 30s)
  expect samples.count(sample => brightness(tab, sample) > 120) <= 1
  look_after(tab, 4s)
  expect samples.count(sample => brightness(tab, sample) > 120) >= 8
}
