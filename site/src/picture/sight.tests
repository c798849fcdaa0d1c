import random
import shading { floor }
import test_tabs { BrowserTab, css, wait }
import ../archive
import ../land/mountain
import ../land/places { cell_near, meters }
import ../pointers { mouse }
import ../pointing { field_cell_under, place_under }
import ../rules/grid { Height }
import ../tabs {
  brightness, click_and_wait, color, drag, field_count, first_spring, has_stake, look_after, open,
  open_file, open_grown, pixel_at, pixel_of, saved_work, tap_and_wait, window, world_after,
}
import ../world { LitChain, World }
import ../worlds { with_rocks }
import ./chain

with test_tabs

// Whether a spot is well inside rock that stands at least 8 m above the first mountain. It goes by
// the lowest cell within a meter, so it doesn't matter how the picture rounds the rock's edges.
fn is_on_rock(spot: Vec2, ground: [Height], original: [Height]) -> Bool {
  for row in 0..grid.rows {
    place = vec2(spot.x, F32(row) + 0.5)
    lowest = places.cells_within(2.2, place).map(cell => ground[cell]).min() else continue
    (top, foot) = (meters(lowest), meters(original[cell_near(place)]) + 8)
    if project(place, top).y + 1 < spot.y < project(place, foot).y { return true }
  }

  false
}

// Grown, and then raised in the grove among the terraces.
fn open_with_rock(time: Duration) -> BrowserTab {
  tab = open_grown()
  tab.click("Raise")
  tab.click("Spare the fields")
  mouse.hold(tab, vec2(520, 390), time)
  tab.click("Touch")
  tab
}

test "rock that's raised among the fields is in one piece, with no water showing through it" {
  set_time_limit(20m)
  tab = open_with_rock(each(5s, 10s, 15s, 30s))
  look_after(tab, 0s)
  (ground, original, camera) = (saved_work(tab).ground, mountain.ground(1), World().camera)
  pixels = List
    .filled_by(10 * 50, k => vec2(F32(495 + k % 10 * 6), F32(200 + k / 10 * 4)))
    .filter(pixel => is_on_rock(camera.spot_at(pixel / window), ground, original))
  expect pixels.size > 20 and field_count(tab) == 303
  expect pixels.count(pixel => brightness(tab, pixel) > 120) == 0
}

test "rock hides the field behind it from the eye and from a tap, until it's undone" {
  set_time_limit(20m)
  (tab, pixel) = (open_with_rock(10s), vec2(720, 315))
  for _ in 0..7 { tab.press("+") }
  for _ in 0..3 { tab.press("down") }
  tap_and_wait(tab, pixel)
  look_after(tab, 0s)
  expect brightness(tab, pixel) < 120 and tab.count(css("aside")) == 0

  click_and_wait(tab, "Undo")
  look_after(tab, 0s)
  expect brightness(tab, pixel) > 120
  tap_and_wait(tab, pixel)
  expect tab.texts(css("aside h2")) == ["Field 52"]
}

// ## Any rock

// At noon the water and the sky are blue or white, and no rock or tree is.
fn is_blue(tab: BrowserTab, pixel: Vec2) -> Bool {
  seen = color(tab, pixel)
  seen.b > max(seen.r, 150)
}

// Drawn pixels that are on the rocks, or close to their outlines.
fn pixels_about_rocks(world: World, plain: World) -> List<Vec2> {
  (ground, original) = (world.estate.hillside.ground, plain.estate.hillside.ground)
  raised = List
    .filled_by(grid.cell_count, cell => cell)
    .filter(cell => ground[cell] > original[cell] + 8000)
  var rng = random.new(1)
  List
    .filled_by(3000, _ => {
      cell = raised[rng.below(raised.size)]
      place = places.center_of(cell) + vec2(F32(rng.float()) * 8 - 4, 0)
      pixel_of(world, place, meters(ground[cell]) + 4 - F32(rng.float()) * 30).map(floor)
    })
    .filter(pixel => 0 <= pixel.x < window.x and 0 <= pixel.y < window.y)
}

test "nothing shows through rock of any shape, and a tap finds each field that shows beside it" {
  set_time_limit(20m)
  (tab, plain) = (open(), world_after(70))
  (before, world) = (plain.estate.hillside, with_rocks(plain, each(1, 2)))
  hillside = world.estate.hillside
  wait(45s)
  open_file(tab, "rocks", archive.write(world.work()))
  look_after(tab, 0s)

  var on_rock = 0, on_water = 0
  for pixel in pixels_about_rocks(world, plain) {
    spot = world.camera.spot_at((pixel + 0.5) / window)
    if is_on_rock(spot, hillside.ground, before.ground) {
      on_rock += 1
      expect not is_blue(tab, pixel) and field_cell_under(spot, hillside) is none
    } else if place_under(spot, before) is some(place)
        and before.owners[cell_near(place)] is not none
        and is_blue(tab, pixel) {
      on_water += 1
      expect field_cell_under(spot, hillside) is not none
    }
  }

  expect on_rock > 100 and on_water > 100
}

test "ground that's raised at the front of the map stands clear of the cloud" {
  set_time_limit(20m)
  (tab, world) = (open(), World())
  var estate = copy world.estate
  estate.reshape(places.cells_within(20, vec2(190, 250)).map(cell => (cell, grid.max_height)))
  wait(45s)
  open_file(tab, "rock", archive.write(estate.work(world.seed)))
  look_after(tab, 0s)
  for height in 65..120 by 5 {
    expect not is_blue(tab, pixel_of(world, vec2(190, 256), F32(height)))
  }

  expect is_blue(tab, pixel_of(world, vec2(190, 256), 35))
}

test "rock hides the stakes and the thread of light that are behind it" {
  set_time_limit(20m)
  tab = open_grown()
  tab.click("Spring")
  drag(tab, first_spring, vec2(880, 480))
  (led, stake) = (World.of(saved_work(tab)), vec2(514, 280))
  look_after(tab, 0s)
  expect has_stake(tab, stake)

  var estate = copy led.estate
  estate.reshape_wild(places.cells_within(20, vec2(207, 155)).map(cell => (cell, grid.max_height)))
  open_file(tab, "rock", archive.write(estate.work(led.seed)))
  look_after(tab, 0s)
  expect not has_stake(tab, stake) and has_stake(tab, vec2(880, 480))

  tab.click("Touch")
  tap_and_wait(tab, vec2(640, 330))
  look_after(tab, 2s)
  cell = field_cell_under(led.camera.spot_at(vec2(640, 330) / window), estate.hillside)
    else panic("there's a field there")
  field = estate.hillside.owners[cell] else panic("there's a field there")
  beads = chain.thread(LitChain { field, since: 0 }, estate.hillside)
  hidden =
    beads.filter(bead => is_on_rock(bead.spot, estate.hillside.ground, led.estate.hillside.ground))
  expect hidden.size > 20 and hidden.all(bead => brightness(tab, pixel_at(led, bead.spot)) < 120)
  expect brightness(tab, pixel_at(led, beads[20].spot)) > 170
}
