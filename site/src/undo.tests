// Undo and Redo, by the page's buttons and keys.
import shading { vec2 }
import test_tabs { BrowserTab, css, wait }
import ./land/places { cell_near }
import ./pointers { finger, mouse }
import ./tabs {
  brightness, click_and_wait, drag, field_count, first_spring, look_after, open, open_grown,
  pixel_on, pool_cells, press_and_wait, saved_work, tap_and_wait, totals,
}
import ./world { World }

with test_tabs

// Moves the pointer along the slider, to where its thumb is at this flow.
fn slide_to(tab: BrowserTab, flow: Int) {
  box = tab.bounding_box("Flow")
  tab.point_at("Flow", 8.0 + (box.width - 16.0) * F64(flow - 20) / 780.0, box.height / 2.0)
  wait(250ms)
}

test "Undo brings back the fields that a stroke took, walled and wet, and Redo the newer ones" {
  set_time_limit(20m)
  (tab, world) = (open_grown(), World())
  (grown, pools) = (totals(tab), pool_cells(world)[..9].map(cell => pixel_on(world, cell)))
  expect tab.is_disabled("Undo") and tab.is_disabled("Redo")
  tap_and_wait(tab, pools[8])
  card = tab.texts(css("aside"))
  tab.click("Raise")
  mouse.hold(tab, pixel_on(world, cell_near(vec2(160, 90))), 1s)
  expect totals(tab).starts_with("0 fields")
  wait(5s)
  tab.click("Touch")
  newer = field_count(tab)

  tab.click("Undo")
  look_after(tab, 0s)
  expect totals(tab) == grown and pools.all(pool => brightness(tab, pool) > 120)
  expect tab.is_disabled("Undo")
  tap_and_wait(tab, pools[8])
  expect card.size == 1 and tab.texts(css("aside")) == card

  // The builders are resting in this frame, or else they add one field.
  click_and_wait(tab, "Redo")
  expect 0 <= field_count(tab) - newer <= 1 and newer > 10
  expect tab.count(css("aside")) == 0 and tab.is_disabled("Redo")
}

test "a drag of the slider is one step, however long it takes, and Undo moves the slider back" {
  set_time_limit(20m)
  tab = open_grown()
  grown = totals(tab)
  slide_to(tab, 500)
  tab.pointer_down()
  slide_to(tab, 20)
  wait(2s)
  slide_to(tab, 500)
  tab.pointer_up()
  expect tab.value("Flow") == "500" and totals(tab) != grown
  click_and_wait(tab, "Undo")
  expect totals(tab) == grown and tab.is_disabled("Undo")

  for flow in [100, 60] {
    slide_to(tab, tab.value("Flow").to_int() else panic("it's a number"))
    tab.pointer_down()
    slide_to(tab, flow)
    tab.pointer_up()
  }

  for flow in ["100", "500"] {
    press_and_wait(tab, "ctrl+z")
    expect tab.value("Flow") == flow and tab.is_visible("Each spring: {flow} m³ a day")
  }
}

test "a finger's drag of the slider is one step too, and Undo in the middle of it ends it" {
  set_time_limit(20m)
  (tab, is_let_go) = (open(), each(true, false))
  tab.finger_down("Flow", 112.0, 8.0)
  tab.finger_move("Flow", 70.0, 8.0)
  wait(2s)
  tab.finger_move("Flow", 0.0, 30.0)
  wait(250ms)
  expect tab.value("Flow") == "20"
  if is_let_go { tab.finger_up() }
  press_and_wait(tab, "ctrl+z")
  if not is_let_go {
    tab.finger_move("Flow", 50.0, 8.0)
    tab.finger_up()
  }

  wait(2s)
  expect tab.value("Flow") == "500" and tab.is_disabled("Undo")
}

test "Undo in the middle of a drag of the slider ends it" {
  set_time_limit(20m)
  tab = open()
  slide_to(tab, 500)
  tab.pointer_down()
  slide_to(tab, 100)
  press_and_wait(tab, "ctrl+z")
  slide_to(tab, 40)
  tab.pointer_up()
  wait(2s)
  expect tab.value("Flow") == "500" and tab.is_disabled("Undo") and tab.is_focused("Flow")
  click_and_wait(tab, "Redo")
  expect tab.value("Flow") == "100"
}

test "key presses on the slider are one step until there's a second between them" {
  set_time_limit(20m)
  tab = open()
  tab.focus("Flow")
  for key in ["end", "right", "left", "left"] {
    tab.press(key)
    wait(750ms)
  }

  wait(500ms)
  press_and_wait(tab, "left")
  expect tab.value("Flow") == "740"
  for flow in ["760", "500"] {
    press_and_wait(tab, "meta+z")
    expect tab.value("Flow") == flow
  }

  expect tab.is_disabled("Undo")
  press_and_wait(tab, "meta+shift+z")
  expect tab.value("Flow") == "760"
}

// Grown, with 8 stakes waiting.
fn open_led() -> BrowserTab {
  tab = open_grown()
  tab.click("Spring")
  drag(tab, first_spring, vec2(880, 480))
  expect stakes_ahead(tab) == 8 and is_waiting(tab)
  tab
}

fn stakes_ahead(tab: BrowserTab) -> Int { saved_work(tab).routes[0].stakes_ahead().size }

fn is_waiting(tab: BrowserTab) -> Bool { saved_work(tab).routes[0].is_waiting() }

fn press_up_and_back(tab: BrowserTab) {
  tab.press_in("Flow", "right")
  wait(500ms)
  tab.press("left")
  wait(3s)
  expect tab.value("Flow") == "500" and field_count(tab) == 303
}

test "turning the flow up and back is a step if waiting stakes go, by keys or by a drag" {
  set_time_limit(20m)
  tab = open_led()
  press_up_and_back(tab)
  expect stakes_ahead(tab) == 2
  click_and_wait(tab, "Undo")
  expect stakes_ahead(tab) == 8 and is_waiting(tab)
  click_and_wait(tab, "Redo")
  expect stakes_ahead(tab) == 2
  click_and_wait(tab, "Undo")

  slide_to(tab, 500)
  tab.pointer_down()
  slide_to(tab, 800)
  wait(1s)
  slide_to(tab, 500)
  tab.pointer_up()
  wait(3s)
  expect tab.value("Flow") == "500" and stakes_ahead(tab) < 8
  click_and_wait(tab, "Undo")
  expect stakes_ahead(tab) == 8 and is_waiting(tab)
  click_and_wait(tab, "Undo")
  expect stakes_ahead(tab) == 0 and tab.is_disabled("Undo")
}

test "after a reload, turning the flow up and back can be undone just if stakes were waiting" {
  set_time_limit(20m)
  is_led = each(true, false)
  tab = if is_led { open_led() } else { open_grown() }
  wait(12s)
  tab.reload()
  wait(1s)
  press_up_and_back(tab)
  expect tab.is_enabled("Undo") == is_led
  press_and_wait(tab, "ctrl+z")
  expect stakes_ahead(tab) == (if is_led { 8 } else { 0 }) and is_waiting(tab) == is_led
}

test "what changes nothing leaves Redo alone, and Ctrl+Z ends a stroke until it's pressed again" {
  set_time_limit(20m)
  (tab, world, sky) = (open_grown(), World(), vec2(900, 20))
  (grown, pool) = (totals(tab), pixel_on(world, pool_cells(world)[8]))
  tab.click("Spring")
  tap_and_wait(tab, first_spring)
  click_and_wait(tab, "Undo")
  tap_and_wait(tab, sky)
  tab.click("Raise")
  mouse.hold(tab, sky, 1s)
  tab.click("Touch")
  tap_and_wait(tab, pool)
  for key in ["up", "down"] { tab.press(key) }
  wait(60s)
  expect tab.is_disabled("Undo") and totals(tab) == grown
  press_and_wait(tab, "ctrl+shift+z")
  expect totals(tab) == "No spring yet"

  click_and_wait(tab, "Undo")
  tab.press("3")
  mouse.press(tab, pool)
  wait(1s)
  expect totals(tab) != grown and tab.is_enabled("Undo") and tab.is_disabled("Redo")
  tab.press("ctrl+z")
  mouse.move(tab, pool + vec2(10, 0))
  wait(2s)
  mouse.lift(tab)
  expect totals(tab) == grown and tab.texts(css("[aria-pressed=true]")) == ["Raise"]
  mouse.press(tab, pool + vec2(10, 0))
  wait(1s)
  expect totals(tab) != grown
}

test "a lead is one step with the spring that it marks, and a finger can undo it" {
  set_time_limit(20m)
  tab = open()
  tab.click("New mountain")
  finger.press(tab, vec2(330, 260))
  finger.move(tab, vec2(200, 340))
  wait(2s)
  finger.move(tab, vec2(90, 420))
  finger.lift(tab)
  wait(2s)
  expect totals(tab).contains(" fields")
  tab.tap("Undo")
  wait(250ms)
  expect totals(tab) == "No spring yet" and tab.is_enabled("Undo")
  tab.tap("Redo")
  wait(250ms)
  expect totals(tab).contains(" fields")
}
