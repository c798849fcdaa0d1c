import shading { vec2 }
import test_tabs { BrowserTab, wait }
import ./faults { with_fault }
import ./land/mountain
import ./land/places { cell_near }
import ./pointers { mouse }
import ./tabs {
  brightness, click_and_wait, drag, field_count, first_spring, look_after, notices, open, open_file,
  open_grown, pixel_on, pool_cells, reload_and_wait, saved_work, tap_and_wait, totals,
}
import ./world { World }
import ./worlds { crowded }

with test_tabs

const cannot_keep = "This browser can't keep your mountain. Save it to a file."
const cannot_read = "Your saved mountain couldn't be read."

fn stored(tab: BrowserTab) -> List<u8> { tab.stored_file(key)?.body else panic("nothing is kept") }

fn stored_work(tab: BrowserTab) -> Work { archive.read(stored(tab)) else panic("it's damaged") }

fn copy_set_aside(tab: BrowserTab, contents: [u8]) -> List<u8>? {
  tab.stored_file("{key}.unread.{fnv.hash_64(contents)}")?.body
}

test "waiting stakes come back after an Undo and a reload, and are followed once there's water" {
  set_time_limit(20m)
  (tab, world) = (open(), World())
  waiting = "Stakes are waiting for water. Turn the flow up."
  tab.type("Flow", "20")
  wait(20s)
  tab.click("Spring")
  drag(tab, first_spring, pixel_on(world, cell_near(vec2(287, 157))))
  before = saved_work(tab)
  expect before.fields.size == 8 and before.routes[0].stakes.size == 8
  tap_and_wait(tab, first_spring)
  expect totals(tab) == "No spring yet" and not tab.is_visible(waiting)
  click_and_wait(tab, "Undo")
  expect saved_work(tab) == before and tab.is_visible(waiting)

  wait(1500ms)
  reload_and_wait(tab)
  tab.click("Spring")
  expect saved_work(tab) == before and tab.is_visible(waiting) and notices(tab).is_empty()
  expect tab.value("Flow") == "20" and tab.is_disabled("Undo") and tab.is_disabled("Redo")
  tab.type("Flow", "100")
  wait(5s)
  expect not tab.is_visible(waiting) and saved_work(tab).routes[0].passed > 0
}

test "a reload remembers which mountain comes next" {
  set_time_limit(20m)
  tab = open()
  for label in ["New mountain", "Undo", "New mountain"] { click_and_wait(tab, label) }
  expect saved_work(tab).ground == mountain.ground(2) and tab.is_disabled("Redo")
  wait(1500ms)
  reload_and_wait(tab)
  expect totals(tab) == "No spring yet"
  click_and_wait(tab, "New mountain")
  expect saved_work(tab).ground == mountain.ground(3)
}

test "a reload brings back a crowded mountain exactly" {
  set_time_limit(20m)
  (work, tab) = (crowded(400.0).work(), open())
  open_file(tab, "crowded", archive.write(work))
  wait(1750ms)
  reload_and_wait(tab)
  expect saved_work(tab) == work and tab.value("Flow") == "800" and notices(tab).is_empty()
}

test "growth is kept every ten seconds, shows at once, and stops while the page is closed" {
  set_time_limit(20m)
  (tab, world) = (open(), World())
  wait(10500ms)
  first = stored_work(tab).fields.size
  expect field_count(tab) - 2 <= first <= field_count(tab)
  wait(10s)
  second = stored_work(tab).fields.size
  expect second > first + 20
  tab.close()
  wait(60s)

  later = open()
  look_after(later, 0s)
  expect second <= field_count(later) <= second + 1
  expect pool_cells(world)[..9].all(cell => brightness(later, pixel_on(world, cell)) > 120)
  wait(11s)
  expect stored_work(later).fields.size > second + 20
}

test "a drag of the slider isn't kept until it's let go, wherever that is" {
  set_time_limit(20m)
  tab = open()
  tab.point_at("Flow", 100.0, 8.0)
  tab.pointer_down()
  tab.point_at("Flow", -200.0, -200.0)
  wait(12s)
  expect tab.value("Flow") == "20" and stored_work(tab).flow == 500_000
  tab.pointer_up()
  wait(2s)
  expect stored_work(tab).flow == 20_000
}

test "a step is kept even if the tab is hidden before it's over" {
  set_time_limit(20m)
  tab = open()
  tab.press_in("Flow", "left")
  tab.hide()
  wait(3s)
  expect stored_work(tab).flow == 480_000
}

// At this flow the opening spring runs out of land first.
test "a route that the water couldn't follow isn't told of again" {
  set_time_limit(20m)
  var world = World()
  world.obey(:set_flow(700_000))
  world.pass_time(200.0)
  tab = open()
  open_file(tab, "full", archive.write(world.work()))
  tab.click("Spring")
  mouse.press(tab, first_spring)
  mouse.move(tab, vec2(800, 400))
  mouse.lift(tab)
  wait(1s)
  expect notices(tab) == ["The water can find no way to those stakes."]
  wait(6s)
  for label in ["Undo", "Redo"] { click_and_wait(tab, label) }
  wait(2s)
  expect notices(tab).is_empty()
  reload_and_wait(tab)
  wait(2s)
  expect notices(tab).is_empty() and saved_work(tab).routes[0].is_blocked
}

test "when storage is full the page says so once, carries on, and has the last good copy" {
  set_time_limit(20m)
  tab = open_grown()
  wait(10s)
  grown = totals(tab)
  tab.set_storage_full(true)
  for k in 1..=3 {
    tab.press("3")
    mouse.hold(tab, vec2(400, 350), 500ms)
    wait(2s)
    expect notices(tab) == if k == 1 { [cannot_keep] } else { [] }
    wait(10s)
  }

  ground = saved_work(tab).ground
  click_and_wait(tab, "Undo")
  expect saved_work(tab).ground != ground and totals(tab) != grown
  reload_and_wait(tab)
  expect totals(tab) == grown and notices(tab).is_empty()
}

test "a step that couldn't be kept is kept once there's room" {
  set_time_limit(20m)
  tab = open()
  tab.set_storage_full(true)
  click_and_wait(tab, "New mountain")
  wait(2s)
  tab.set_storage_full(false)
  wait(10s)
  expect stored_work(tab).seed == 2
}

test "a copy that's cut short or breaks a rule is set aside, and the page opens as at first" {
  set_time_limit(20m)
  (tab, first_visit) = (open(), World().work())
  click_and_wait(tab, "New mountain")
  wait(2s)
  copies: List<List<u8>> = [
    stored(tab)[..stored(tab).size / 2],
    archive.write(with_fault(crowded(60.0).work(), :seventh_spring)),
  ]

  for damaged in copies {
    tab.store_file(key, damaged)
    reload_and_wait(tab)
    expect stored_work(tab) == first_visit and notices(tab) == [cannot_read]
    expect saved_work(tab).has_only_grown_from(first_visit)
    reload_and_wait(tab)
    expect notices(tab).is_empty()
    click_and_wait(tab, "New mountain")
    wait(2s)
    expect stored_work(tab).seed == 2
  }

  expect copies.all(damaged => copy_set_aside(tab, damaged) == damaged)
}

test "a damaged copy stays where it is until there's room to set it aside" {
  set_time_limit(20m)
  (tab, damaged) = (open(), concat(["Terraces"]))
  tab.store_file(key, damaged)
  tab.set_storage_full(true)
  reload_and_wait(tab)
  click_and_wait(tab, "New mountain")
  wait(2s)
  expect stored(tab) == damaged and notices(tab) == [cannot_read, cannot_keep]
  tab.set_storage_full(false)
  wait(10s)
  expect copy_set_aside(tab, damaged) == damaged and stored_work(tab).seed == 2
}

test "a copy that the page couldn't get at as it opened is never taken for one that it has read" {
  sound = archive.write(World().work())
  expect not Seen.unknown.is_still(none) and not Seen.unknown.is_still(sound)
  expect Seen.unknown.changed_to(sound) == :unread(sound)
  expect Seen.nothing.changed_to(sound) == :theirs(sound)
}

// ## Several tabs

test "growth in one tab doesn't overwrite a step in another, even once that one has closed" {
  set_time_limit(20m)
  (first, second, closes_early) = (open(), open(), each(false, true))
  click_and_wait(second, "New mountain")
  wait(2s)
  if closes_early { second.close() }
  wait(30s)
  expect field_count(first) > 150
  first.close()
  if not closes_early { second.close() }

  later = open()
  wait(250ms)
  expect totals(later) == "No spring yet" and saved_work(later).seed == 2
}

test "a tab that opens with another's work doesn't overwrite it while that one is open" {
  set_time_limit(20m)
  first = open()
  first.type("Flow", "600")
  wait(2s)
  first.hide()
  (before, second) = (stored_work(first), open())
  wait(22s)
  expect stored_work(first) == before and field_count(second) > before.fields.size + 40

  first.close()
  wait(11s)
  expect stored_work(second).fields.size > before.fields.size + 40
}

test "the tab that's kept is the one with the last step, Undo or Redo, and so is its growth" {
  set_time_limit(20m)
  (first, second) = (open(), open())
  first.type("Flow", "600")
  wait(2s)
  second.type("Flow", "700")
  wait(2s)
  for (tab, label, flow) in [(first, "Undo", 500), (second, "Undo", 500), (first, "Redo", 600)] {
    click_and_wait(tab, label)
    at_once = stored_work(tab)
    expect at_once.flow == flow * 1000 and saved_work(tab).has_only_grown_from(at_once)
    wait(11s)
    later = stored_work(tab)
    expect later.fields.size > at_once.fields.size and saved_work(tab).has_only_grown_from(later)
    expect 0 <= field_count(tab) - later.fields.size <= 8
  }
}

test "when two tabs take a step at the same moment, one of them is kept whole, and stays kept" {
  set_time_limit(20m)
  (first, second) = (open(), open())
  first.click("New mountain")
  for _ in 0..2 { second.click("New mountain") }
  wait(2s)
  seed = stored_work(first).seed
  wait(21s)
  expect seed is 2 | 3 and stored_work(first).seed == seed
}
