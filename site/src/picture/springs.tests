import random
import test_tabs { BrowserTab, wait }
import ../archive
import ../land/places { cell_near }
import ../land/route { Route }
import ../land/work { Work }
import ../pointers { mouse }
import ../pointing { spring_under }
import ../tabs {
  click_and_wait, color, look_after, open, open_file, pixel_at, saved_work, tap_and_wait, totals,
  window,
}
import ../world { World }
import ../worlds { uv_of }

// From the spot where a spring stands to the middle of its pool, and of its banner.
const to_pool = vec2(0, -1)
const to_banner = vec2(-0.8, -8.9)

fn foot_of(spring: Spring) -> Vec2 { project(spring.place, spring.height) }

// No field's water is this green, whatever the hour, and no sunset is this red.
fn shows(tab: BrowserTab, spring: Spring, world: World) -> Bool {
  pool = color(tab, pixel_at(world, foot_of(spring) + to_pool + vec2(0.9, 0)))
  banner = color(tab, pixel_at(world, foot_of(spring) + to_banner))
  pool.g > max(pool.r + 50, 170) and pool.b < pool.g + 25 and banner.r > max(banner.g, banner.b) * 2
}

test "the targets for a tap are where the pool and the banner are drawn" {
  estate = World().estate
  (spot, quad) = (spot_of(estate.hillside.springs[0], estate.hillside), on(estate)[0].quad())
  expect (quad.center + quad.down * pool_y - spot - pool_target).length() < 0.15
  expect (quad.center + quad.down * banner_y - spot - banner_target).length() < 0.15
}

test "a second spring still shows when fields have grown round it" with test_tabs {
  set_time_limit(20m)
  tab = open()
  tab.click("Spring")
  tap_and_wait(tab, vec2(600, 400))
  world = World.of(saved_work(tab))
  for time in [60s, 90s] {
    look_after(tab, time)
    expect on(world.estate).count(spring => shows(tab, spring, world)) == 2
  }

  wait(10s)
  tab.reload()
  look_after(tab, 1s)
  expect on(world.estate).count(spring => shows(tab, spring, world)) == 2
}

test "a lone spring shows among its fields, and a tap on its pool stops it" with test_tabs {
  set_time_limit(20m)
  tab = open()
  click_and_wait(tab, "New mountain")
  tap_and_wait(tab, vec2(700, 400))
  look_after(tab, 5s)
  world = World.of(saved_work(tab))
  [spring] = on(world.estate) else panic("there should be one spring")
  expect world.estate.hillside.owners[cell_near(spring.place)] is not none
  expect shows(tab, spring, world)
  tap_and_wait(tab, pixel_at(world, foot_of(spring) + to_pool))
  expect totals(tab) == "No spring yet"
}

test "a spring that rock hides is still stopped by a tap where it would show" with test_tabs {
  set_time_limit(20m)
  tab = open()
  tab.click("New mountain")
  tap_and_wait(tab, vec2(600, 300))
  wait(1s)
  tab.click("Raise")
  mouse.hold(tab, vec2(600, 420), 25s)
  tab.click("Spring")
  look_after(tab, 0s)
  world = World.of(saved_work(tab))
  [spring] = on(world.estate) else panic("there should be one spring")
  expect not shows(tab, spring, world)
  tap_and_wait(tab, vec2(600, 300))
  expect totals(tab) == "No spring yet"
}

// ## Any spring

// Opens a world in which no spring has higher ground in front of it. Each has to show in the
// window, where a tap finds it.
fn expect_every_spring_to_show(tab: BrowserTab, world: World) {
  open_file(tab, "mountain", archive.write(world.work()))
  look_after(tab, 0s)
  for k, spring in on(world.estate) {
    for part in [to_pool, to_banner] {
      pixel = pixel_at(world, foot_of(spring) + part)
      expect 0 < pixel.x < window.x and 0 < pixel.y < window.y
    }

    expect shows(tab, spring, world)
    expect spring_under(foot_of(spring) + to_pool, world.estate.hillside)
      == world.estate.hillside.springs[k]
  }
}

// Each spring is some 18 m behind the last, where that one's houses and other fields will come.
test "every spring shows, among the fields and villages of the others" with test_tabs {
  set_time_limit(20m)
  tab = open()
  for seed in 0..4 {
    var rng = random.new(seed), world = World()
    world.obey(:new_mountain)
    world.obey(:set_flow(80_000))
    var place = vec2(F32(120 + rng.below(140)), 190)
    for _ in 0..6 {
      world.obey(:toggle_spring(uv_of(world, place)))
      place += vec2(F32(rng.below(19) - 9), F32(-16 - rng.below(6)))
    }

    expect world.estate.hillside.springs.size == 6
    world.pass_time(F64(20 + rng.below(60)))
    expect_every_spring_to_show(tab, world)
  }
}

test "every spring shows, at any edge of the map and however high or low" with test_tabs {
  set_time_limit(20m)
  (tab, height) = (open(), each(0, grid.max_height))
  springs = [(0, 0), (383, 0), (0, 128), (383, 128), (190, 255), (383, 255)].filter_map(
    ((column, row)) => grid.cell_at(column, row)
  )
  var world = World.of(Work {
    seed: 1,
    flow: 20_000,
    ground: List.filled(grid.cell_count, height),
    springs,
    routes: springs.map(_ => Route()),
    fields: [],
    circles: [],
    sites: [],
  })

  // The picture is a little taller than the window.
  if height == 0 {
    tab.press("down")
    world.obey(:move_camera(vec2(0.5, 0.5), vec2(0, -0.1), 1))
  }

  expect_every_spring_to_show(tab, world)
}
