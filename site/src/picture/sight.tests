import test_tabs { BrowserTab, css, wait }
import ../land/mountain
import ../land/places { cell_near }
import ../rules/grid { Height }
import ../tabs {
  brightness, click, field_count, look_after, open_grown, point, saved_work, tap, window,
}
import ../world { World }

with test_tabs

// Whether a spot is well inside rock that stands at least 8 m above the first mountain. It goes by
// the lowest cell within a meter, so it doesn't matter how the picture rounds the rock's edges.
fn is_on_rock(spot: Vec2, ground: [Height], original: [Height]) -> Bool {
  for row in 0..grid.rows {
    place = vec2(spot.x, F32(row) + 0.5)
    lowest = places.cells_within(2.2, place).map(cell => ground[cell]).min() else continue
    (top, foot) = (meters(lowest), meters(original[cell_near(place)]) + 8)
    if project(place, top).y + 1 < spot.y < project(place, foot).y { return true }
  }

  false
}

// Grown, and then raised in the grove among the terraces.
fn open_with_rock(time: Duration) -> BrowserTab {
  tab = open_grown()
  tab.click("Raise")
  tab.click("Spare the fields")
  point(tab, vec2(520, 390))
  tab.pointer_down()
  wait(time)
  tab.pointer_up()
  tab.click("Touch")
  tab
}

test "rock that's raised among the fields is in one piece, with no water showing through it" {
  set_time_limit(20m)
  tab = open_with_rock(each(5s, 10s, 15s, 30s))
  look_after(tab, 0s)
  (ground, original, camera) = (saved_work(tab).ground, mountain.ground(1), World().camera)
  pixels = List
    .filled_by(10 * 50, k => vec2(F32(495 + k % 10 * 6), F32(200 + k / 10 * 4)))
    .filter(pixel => is_on_rock(camera.spot_at(pixel / window), ground, original))
  expect pixels.size > 20 and field_count(tab) == 303
  expect pixels.count(pixel => brightness(tab, pixel) > 120) == 0
}

test "rock hides the field behind it from the eye and from a tap, until it's undone" {
  set_time_limit(20m)
  (tab, pixel) = (open_with_rock(10s), vec2(720, 315))
  for _ in 0..7 { tab.press("+") }
  for _ in 0..3 { tab.press("down") }
  tap(tab, pixel)
  look_after(tab, 0s)
  expect brightness(tab, pixel) < 120 and tab.count(css("aside")) == 0

  click(tab, "Undo")
  look_after(tab, 0s)
  expect brightness(tab, pixel) > 120
  tap(tab, pixel)
  expect tab.texts(css("aside h2")) == ["Field 52"]
}
