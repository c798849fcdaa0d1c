// The switch that makes the brushes spare the fields.
import shading { Vec2, vec2 }
import test_tabs { BrowserTab, wait }
import ./archive
import ./land/mountain
import ./land/places { cell_near }
import ./pointers { finger, mouse }
import ./tabs {
  click_and_wait, field_count, open, open_file, open_grown, pixel_on, press_and_wait,
  reload_and_wait, saved_work,
}

with test_tabs

const spare = "Spare the fields"
const hilltop = vec2(193, 59)

fn pixel_over(place: Vec2) -> Vec2 { pixel_on(tabs.world_after(70), cell_near(place)) }

// In millimeters.
fn hilltop_rise(tab: BrowserTab) -> Int {
  saved_work(tab).ground[cell_near(hilltop)] - mountain.ground(1)[cell_near(hilltop)]
}

test "a stroke on the hilltop keeps all 303 fields, and can be undone, kept, saved and opened" {
  set_time_limit(20m)
  tab = open_grown()
  before = saved_work(tab)
  tab.click("Raise")
  tab.click(spare)
  mouse.hold(tab, pixel_over(hilltop), 1s)
  wait(250ms)
  after = saved_work(tab)
  expect 2750 < hilltop_rise(tab) <= 3000 and after.fields == before.fields

  click_and_wait(tab, "Undo")
  expect saved_work(tab) == before and tab.is_disabled("Undo") and tab.is_checked(spare)
  click_and_wait(tab, "Redo")
  expect saved_work(tab) == after and tab.is_checked(spare)

  wait(2s)
  reload_and_wait(tab)
  tab.click("Lower")
  expect saved_work(tab) == after and field_count(tab) == 303 and not tab.is_checked(spare)

  tab.click(spare)
  for work in [before, after] {
    open_file(tab, "mountain", archive.write(work))
    expect saved_work(tab) == work and tab.is_checked(spare)
  }
}

test "over nothing but fields each brush does nothing, until the switch is turned off" {
  set_time_limit(20m)
  tab = open_grown()
  before = saved_work(tab)
  tab.click("Flatten")
  tab.click(spare)
  for brush in ["Flatten", "Lower", "Raise"] {
    tab.click(brush)
    mouse.hold(tab, pixel_over(vec2(270, 145)), 3s)
    wait(250ms)
  }

  expect saved_work(tab) == before and tab.is_disabled("Undo")
  tab.click(spare)
  mouse.press(tab, pixel_over(vec2(270, 145)))
  wait(1s)
  expect field_count(tab) == 265
}

test "the keyboard turns the switch, which isn't a step and shows only with a brush" {
  set_time_limit(20m)
  (tab, key) = (open(), each("space", "enter"))
  tab.press("3")
  for _ in 0..2 { tab.press("tab") }
  expect tab.is_focused(spare) and not tab.is_checked(spare)
  for is_on in [true, false, true] {
    press_and_wait(tab, key)
    expect tab.is_checked(spare) == is_on and tab.is_disabled("Undo")
  }

  // The page's own keys work while the switch has the focus, and once it has gone.
  for digit in ["1", "2"] {
    tab.press(digit)
    expect not tab.is_visible(spare)
  }

  click_and_wait(tab, "New mountain")
  tab.click("Flatten")
  expect tab.is_visible(spare) and tab.is_checked(spare)
  tab.press_in(spare, "ctrl+z")
  wait(250ms)
  expect tab.is_enabled("Redo") and tab.is_checked(spare)
}

// A finger's stroke is held back at first, and the switch is turned before that's over.
test "a stroke keeps the setting that it began with" {
  set_time_limit(20m)
  (tab, began_on, pointer) = (open_grown(), each(true, false), each(finger, mouse))
  tab.click("Raise")
  if began_on { tab.click(spare) }
  pointer.press(tab, pixel_over(hilltop))
  if pointer == :mouse { wait(250ms) }
  tab.press_in(spare, "space")
  wait(1500ms)
  expect tab.is_checked(spare) != began_on and field_count(tab) == if began_on { 303 } else { 1 }
  pointer.lift(tab)
  expect hilltop_rise(tab) > 3000
}
