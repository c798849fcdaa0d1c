import test_tabs { BrowserTab, wait }
import ../land/places { cell_near }
import ../tabs { click, color, look_after, open, pixel_at, saved_work, tap, totals }
import ../world { World }
import ./camera { project }

// From the spot where a spring stands to the middle of its pool, and of its banner.
const to_pool = vec2(0, -1)
const to_banner = vec2(-0.8, -8.9)

fn foot_of(spring: Piece) -> Vec2 { project(spring.place, spring.height) }

// No field's water is this green, whatever the hour, and no sunset is this red.
fn shows(tab: BrowserTab, spring: Piece, world: World) -> Bool {
  pool = color(tab, pixel_at(world, foot_of(spring) + to_pool + vec2(0.9, 0)))
  banner = color(tab, pixel_at(world, foot_of(spring) + to_banner))
  pool.g > max(pool.r + 50, 170) and pool.b < pool.g + 25 and banner.r > max(banner.g, banner.b) * 2
}

test "a second spring still shows when fields have grown round it" with test_tabs {
  set_time_limit(20m)
  tab = open()
  tab.click("Spring")
  tap(tab, vec2(600, 400))
  world = World.of(saved_work(tab))
  for time in [60s, 90s] {
    look_after(tab, time)
    expect on(world.estate).count(spring => shows(tab, spring, world)) == 2
  }

  wait(10s)
  tab.reload()
  look_after(tab, 1s)
  expect on(world.estate).count(spring => shows(tab, spring, world)) == 2
}

test "a lone spring shows among its fields, and a tap on its pool stops it" with test_tabs {
  set_time_limit(20m)
  tab = open()
  click(tab, "New mountain")
  tap(tab, vec2(700, 400))
  look_after(tab, 5s)
  world = World.of(saved_work(tab))
  [spring] = on(world.estate) else panic("there should be one spring")
  expect world.estate.hillside.owners[cell_near(spring.place)] is not none
  expect shows(tab, spring, world)
  tap(tab, pixel_at(world, foot_of(spring) + to_pool))
  expect totals(tab) == "No spring yet"
}
