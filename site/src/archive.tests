import random
import shading { vec2 }
import ./faults { Fault, with_fault }
import ./land/places { center_of }
import ./land/work { Flaw }
import ./picture/chain
import ./picture/spillways
import ./picture/village
import ./report { FieldReport, Totals }
import ./rules/grid
import ./rules/terrace { balanced_level }
import ./world { LitChain, World }
import ./worlds { are_alike, crowded }

test "a crowded mountain reads back exactly" {
  set_time_limit(2m)
  world = crowded(400.0)
  expect world.estate.hillside.springs.size == 6 and world.estate.hillside.fields.size > 300
  work = read(write(world.work())) else panic("it should be read")
  expect work == world.work() and are_alike(World.of(work), world)
}

test "a file that's empty, cut short, longer, changed or not ours is refused" {
  file = write(World().work())
  var changed = copy file
  changed[file.size / 2] ^= 1
  expect read(file) is not none
  for bad in [[], file[..3], file[..file.size / 2], file[..file.size - 1], file + [0], changed] {
    expect read(bad) is none
  }

  // These have the right checksum.
  for contents in ["", heading, "{heading}nonsense", "A picture"] {
    var other = concat([contents])
    other.put_le32(crc.crc32(0, other))
    expect read(other) is none
  }
}

test "work that breaks any rule or limit is refused" {
  set_time_limit(2m)
  work = crowded(60.0).work()
  expect read(write(work)) is not none
  expect Fault.all.filter(fault => read(write(with_fault(work, fault))) is not none) == []
}

test "work that's at odds with itself fails with its own flaw, and not as a bad plot" {
  set_time_limit(2m)
  work = crowded(60.0).work()
  expect Estate.of(with_fault(work, :short_ground)) fails Flaw.wrong_ground_size
  expect Estate.of(with_fault(work, :spring_twice)) fails Flaw.doubled_spring
  expect Estate.of(with_fault(work, :no_route)) fails Flaw.wrong_route_count
  expect Estate.of(with_fault(work, :no_circle)) fails Flaw.wrong_circle_count
  expect Estate.of(with_fault(work, :no_cells)) fails Flaw.empty_field
  expect Estate.of(with_fault(work, :wrong_level)) fails Flaw.wrong_level
  expect Estate.of(with_fault(work, :wrong_spring)) fails Flaw.wrong_spring
}

test "a field that crosses a contour is refused, though the hillside would allow it" {
  var work = World().work()
  work.sites.clear()
  (estate, last) = (Estate.of(work), work.fields.size - 1)
  (field, circle) = (copy work.fields[last], copy work.circles[last])
  below = field.cells.flat_map(cell => grid.around(cell)).first_where(cell => {
    estate.hillside.is_free(cell)
      and estate.survey.contours[cell] < estate.survey.tier(field.cells[0]) - 0.01
      and (center_of(cell) - circle.center).length() < circle.radius
  }) else panic("there's wild ground below it")

  work.fields[last].cells = (field.cells + [below]).sorted()
  work.fields[last].level = balanced_level(work.fields[last].cells, work.ground)
  expect Estate.of(work) succeeds
  expect read(write(work)) is none
}

// Does with a world what a frame of the page does, and then what a person might.
fn use(edit world: World) {
  world.pass_time(2.0)
  hillside = world.estate.hillside
  _ = (Totals.of(hillside), spillways.on(world.estate), village.on(world.estate))
  _ = world.estate.stakes_ahead()
  if not hillside.fields.is_empty() {
    field = hillside.fields.size - 1
    _ = (FieldReport.of(hillside, field), chain.thread(LitChain { field, since: 0 }, hillside))
  }

  world.obey(:set_flow(20_000))
  world.pass_time(1.0)
  expect read(write(world.work())) == world.work()
}

test "the last seed has a mountain after it" {
  var world = World.of(Work { ..World().work(), seed: each(Int.max_value(), -5) })
  world.obey(:new_mountain)
  use(edit world)
}

// Nearly all of a file is the ground, so most changes are made near its ends.
test "whatever is written in a file, it's refused or can be used" (seed: u32) {
  set_time_limit(5m)
  var rng = random.new(seed), world = World()
  world.obey(:lead_from(worlds.spring_uv(world, 0)))
  for k in 1..=3 { world.obey(:lead_to(vec2(0.2 * F32(k), 0.9))) }
  sound = write(world.work())
  for _ in 0..12 {
    var file: List<u8> = copy sound[..sound.size - 4]
    at = rng.below([200, 3000, file.size][rng.below(3)])
    file[if rng.below(2) == 0 { at } else { file.size - 1 - at }] = u8(rng.below(256))
    file.put_le32(crc.crc32(0, file))
    var opened = World.of(read(file) else continue)
    use(edit opened)
  }
}
