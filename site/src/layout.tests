// Where the controls, the notices and the card lie, with a mouse and with a touch screen.
import test_tabs { BrowserTab, css, open_blank_tab, wait }
import ./tabs { open_file, pixel_on, pool_cells, tap_and_wait }
import ./world { World }

with test_tabs

const controls = "footer button, #flow, #spare, aside button"

const window_sizes = [
  (320, 480), (320, 568), (390, 800), (481, 400), (561, 320), (568, 320), (641, 360), (667, 375),
  (768, 1024), (844, 390), (932, 430), (960, 600), (1151, 400), (1280, 800),
]

fn open_with(has_touch_screen: Bool) -> BrowserTab {
  tab = open_blank_tab()
  if has_touch_screen { tab.add_touch_screen() }
  tabs.visit(tab)
  wait(250ms)
  tab
}

// The heights are those that it had before it gained these four controls.
test "at 320 pixels the toolbar is no taller, and has Undo, Redo, Save and Open in reach" {
  set_time_limit(20m)
  (has_touch_screen, height) = each((false, 128.05), (true, 140.32))
  tab = open_with(has_touch_screen)
  tab.resize(320, 568)
  expect tab.bounding_box(css("footer .panel")).height <= height
  for label in ["Undo", "Redo", "Save", "Open"] {
    box = tab.bounding_box(label)
    expect box.x >= 0 and box.x + box.width <= 320
    expect min(box.width, box.height) >= if has_touch_screen { 44.0 } else { 32.0 }
  }

  for label in ["New mountain", "Undo", "Save"] {
    tab.tap(label)
    wait(250ms)
  }

  expect tab.is_enabled("Redo") and tab.downloads().size == 1
}

test "Tab goes through Undo, Redo, Save and Open, and Enter presses them" {
  set_time_limit(20m)
  tab = open_with(false)
  for _ in 0..2 { tab.press_in("New mountain", "enter") }
  wait(250ms)
  tab.press_in("Undo", "enter")
  wait(250ms)
  for label in ["Redo", "New mountain", "Save", "Open"] {
    tab.press("tab")
    expect tab.is_focused(label)
  }

  tab.press_in("Redo", "enter")
  wait(250ms)
  expect tabs.saved_work(tab).seed == 3
}

test "at 320 pixels the switch is one tap away, and the toolbar is no taller for it" {
  set_time_limit(20m)
  has_touch_screen = each(false, true)
  tab = open_with(has_touch_screen)
  tab.resize(320, 568)
  tab.tap("New mountain")
  panel = tab.bounding_box(css("footer .panel"))
  tab.tap("Lower")
  box = tab.bounding_box(css("#spare"))
  expect tab.bounding_box(css("footer .panel")) == panel
  expect box.x >= 0 and box.x + box.width <= 320 and 0 <= panel.y - (box.y + box.height) < 8
  expect box.height >= if has_touch_screen { 44.0 } else { 32.0 }

  for target in [css("#spare"), css("[aria-label=Undo]")] {
    wait(250ms)
    tab.tap(target)
  }

  wait(250ms)
  expect tab.is_checked("Spare the fields") and tab.is_enabled("Redo")
}

fn expect_notices_clear(tab: BrowserTab) {
  notices = tab.bounding_box(css(".toasts"))
  expect tab.bounding_boxes(css(controls)).all(control => not control.overlaps(notices))

  // The newest notice shows whole, and the rest can be scrolled to.
  newest = tab.bounding_boxes(css(".toast"))[0]
  expect notices.y <= newest.y and newest.y + newest.height <= notices.y + notices.height
}

test "neither the card nor five notices cover a control, in a window of any size" {
  set_time_limit(20m)
  (tab, world) = (open_with(each(false, true)), World())
  tab.store_file("mountain", [1])
  tab.set_storage_full(true)
  tab.reload()
  tap_and_wait(tab, pixel_on(world, pool_cells(world)[1]))
  for k in 0..3 { open_file(tab, "empty-{k}", []) }
  expect tab.count(css(".toast")) == 5

  for (width, height) in window_sizes {
    tab.resize(width, height)
    expect_notices_clear(tab)
    expect not tab.bounding_box(css("aside")).overlaps(tab.bounding_box(css("footer .panel")))
  }

  // A brush puts the card away, and brings out the switch.
  tabs.click_and_wait(tab, "Raise")
  expect tab.count(css("aside, #spare")) == 1 and tab.count(css(".toast")) == 5
  for (width, height) in window_sizes {
    tab.resize(width, height)
    expect_notices_clear(tab)
  }
}
