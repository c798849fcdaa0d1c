// What the page shows and says of stakes that can't be followed.
import shading { Vec2, vec2 }
import test_tabs { BrowserTab, css, wait }
import ./land/places { cell_near }
import ./pointers { mouse }
import ./tabs {
  brightness, drag, first_spring, has_stake, look_after, open, pixel_on, tap_and_wait, totals,
}
import ./world { World }

with test_tabs

const waiting_words = "Stakes are waiting for water. Turn the flow up."

fn words(tab: BrowserTab) -> List<Text> { tab.texts(css("#waiting")) }

// Leads the first spring down and to the right, and returns the pixel where the drag ends.
fn lead(tab: BrowserTab) -> Vec2 {
  end = pixel_on(World(), cell_near(vec2(287, 157)))
  tab.click("Spring")
  drag(tab, first_spring, end)
  end
}

fn with_spent_spring() -> BrowserTab {
  tab = open()
  tab.type("Flow", "20")
  wait(10s)
  expect totals(tab).starts_with("8 fields")
  tab
}

test "waiting stakes and their words show only with the Spring tool, until there's water" {
  set_time_limit(20m)
  tab = with_spent_spring()
  tab.click("Spring")
  expect words(tab).is_empty()
  end = lead(tab)
  look_after(tab, 60s)
  expect tab.is_visible(waiting_words) and has_stake(tab, end)

  for tool in ["Touch", "Raise"] {
    tab.click(tool)
    look_after(tab, 0s)
    expect words(tab).is_empty() and not has_stake(tab, end)
  }

  tab.click("Spring")
  look_after(tab, 0s)
  expect words(tab) == [waiting_words] and has_stake(tab, end)

  // Stakes that are being followed show with any tool.
  tab.type("Flow", "100")
  wait(250ms)
  expect words(tab).is_empty()
  tab.click("Touch")
  look_after(tab, 0s)
  expect has_stake(tab, end)
}

test "a stake on the water is bright with a dark edge, at noon, at sunset and at night" {
  set_time_limit(20m)
  (tab, world) = (open(), World())
  tab.type("Flow", "160")
  wait(20s)
  pool = pixel_on(world, tabs.pool_cells(world)[3])
  tab.click("Spring")
  mouse.press(tab, first_spring)
  mouse.move(tab, pool)
  mouse.lift(tab)
  for time in [25s, 52s, 22s] {
    look_after(tab, time)
    expect has_stake(tab, pool) and not has_stake(tab, pool + vec2(16, 0))
    expect [-3, -2, -1].any(shift => brightness(tab, pool + vec2(F32(shift), -4)) < 50)
  }
}

test "the words come when the water runs out along a route, and go when its spring is stopped" {
  set_time_limit(20m)
  tab = with_spent_spring()
  tab.type("Flow", "40")
  _ = lead(tab)
  expect words(tab).is_empty()
  wait(20s)
  expect words(tab) == [waiting_words] and tab.texts(css(".toasts")) == [""]
  tap_and_wait(tab, first_spring)
  expect totals(tab) == "No spring yet" and words(tab).is_empty()
}

// An unshaped mountain hasn't the land to use up that flow, so this looks before the next frame.
test "at the greatest flow, the page doesn't ask for more" {
  set_time_limit(20m)
  tab = with_spent_spring()
  _ = lead(tab)
  tab.type("Flow", "780")
  expect words(tab) == [waiting_words]
  tab.type("Flow", "800")
  expect words(tab) == ["Stakes are waiting for water."]
}

test "on a phone, the words are in the window and above every control" {
  set_time_limit(20m)
  tab = with_spent_spring()
  _ = lead(tab)
  for (width, height) in [(320, 568), (390, 800), (667, 375)] {
    tab.resize(width, height)
    (box, controls) = (tab.bounding_box(css("#waiting")), tab.bounding_box(css("footer .panel")))
    expect box.x >= 0 and box.x + box.width <= F64(width)
    expect box.y >= 0 and box.y + box.height <= controls.y
    expect not tab.overflows_horizontally(css("#waiting"))
  }
}

// At this flow the opening spring runs out of land first.
test "a spring with water and nowhere to build says so once for each route" {
  set_time_limit(20m)
  no_way = "The water can find no way to those stakes."
  tab = open()
  tab.type("Flow", "700")
  wait(150s)
  expect tab.count(css(".toast")) == 0
  end = lead(tab)
  expect tab.is_visible(no_way) and tab.count(css(".toast")) == 1 and words(tab).is_empty()
  wait(10s)

  // This drag goes on setting stakes after the words have faded.
  mouse.press(tab, first_spring)
  for k in 1..=8 {
    mouse.move(tab, first_spring.mix(end, F32(k) / 8))
    wait(2s)
    expect tab.is_visible(no_way) == (k <= 2) and words(tab).is_empty()
  }
}

test "a notice covers neither the controls nor the words, in a window of any size" {
  set_time_limit(20m)
  tab = with_spent_spring()
  _ = lead(tab)
  tap_and_wait(tab, vec2(900, 20))
  for (width, height) in [(320, 568), (390, 800), (667, 375), (768, 1024), (960, 600)] {
    tab.resize(width, height)
    (notice, box) = (tab.bounding_box(css(".toast")), tab.bounding_box(css("#waiting")))
    expect notice.y >= 0 and notice.y + notice.height <= box.y
  }
}
