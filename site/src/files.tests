import shading { vec2 }
import test_tabs { css, wait }
import ./faults { Fault, with_fault }
import ./land/mountain
import ./tabs {
  click_and_wait, look_after, open, open_file, open_grown, saved_work, tap_and_wait, totals,
}
import ./worlds { crowded, largest_work }

with test_tabs

const refusal = "That file isn't a mountain that can be opened."

test "a file that's saved in one browser opens in another with the same work, and can be undone" {
  set_time_limit(20m)
  (work, tab) = (crowded(400.0).work(), open())
  open_file(tab, "crowded", archive.write(work))
  tab.press_in("Save", "enter")
  wait(250ms)
  [file] = tab.downloads() else panic("there should be one download")
  expect file.name == "mountain.terraces" and archive.read(file.body) == work

  other = open(browser: "other")
  open_file(other, file.name, file.body)
  expect saved_work(other) == work and totals(other) == totals(tab) and other.value("Flow") == "800"
  expect other.count(css(".toast")) == 0
  click_and_wait(other, "Undo")
  expect saved_work(other).ground == mountain.ground(1) and other.value("Flow") == "500"
  expect other.is_disabled("Undo")

  // The same file can be chosen again.
  open_file(other, file.name, file.body)
  expect totals(other) == totals(tab) and other.is_disabled("Redo")
}

// The checksum covers every byte, so this notices any change to the builders or to the format.
test "a grown first visit is saved as the same file as ever" {
  set_time_limit(20m)
  tab = open_grown()
  click_and_wait(tab, "Save")
  [file] = tab.downloads() else panic("there should be one download")
  expect file.body.size == 553_998 and file.body.le32(file.body.size - 4) == 3_419_948_482
}

test "a file that's refused changes nothing, and isn't a step" {
  set_time_limit(20m)
  (work, tab) = (crowded(60.0).work(), open())
  tab.type("Flow", "20")
  wait(10s)
  click_and_wait(tab, "New mountain")
  click_and_wait(tab, "Undo")
  (before, file) = (saved_work(tab), archive.write(work))
  var bad: List<List<u8>> = [
    [],
    [137, 'P', 'N', 'G', 13, 10, 26, 10, 0, 0, 0, 13],
    file[..file.size / 2],
    List.filled(archive.most_bytes + 1, u8(0)),
  ]

  for fault in [Fault.high_wall, :fed_from_lower, :shared_cell, :low_flow, :seventh_spring] {
    bad.push(archive.write(with_fault(work, fault)))
  }

  for k, contents in bad {
    open_file(tab, "bad-{k}", contents)
    expect tab.is_visible(refusal) and tab.is_enabled("Redo")
    wait(6s)
    expect not tab.is_visible(refusal)
  }

  expect saved_work(tab) == before
  click_and_wait(tab, "Undo")
  expect tab.value("Flow") == "500" and tab.is_disabled("Undo")
}

test "the largest mountain opens, is drawn, and outlasts a reload" {
  set_time_limit(20m)
  (work, tab) = (largest_work(), open())
  file = archive.write(work)
  expect file.size < archive.most_bytes / 4
  open_file(tab, "largest", file)
  tap_and_wait(tab, vec2(700, 400))
  look_after(tab, 2s)
  expect totals(tab).starts_with("10,878 fields") and tab.count(css("aside")) == 1
  tab.reload()
  expect saved_work(tab) == work
}
