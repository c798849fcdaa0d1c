import random
import shading { vec2 }
import ./land/places { cell_near, center_of }
import ./land/route { Route }
import ./land/work { Circle, FieldRecord, SiteRecord }
import ./picture/chain { Touch }
import ./picture/spillways
import ./picture/trees
import ./picture/village
import ./report { FieldReport, Totals }
import ./rules/grid { Cell }
import ./rules/hillside { Spillway }
import ./rules/terrace { balanced_level }
import ./world { World }
import ./worlds { are_alike, crowded }

test "a crowded mountain reads back exactly" {
  set_time_limit(2m)
  world = crowded(400.0)
  expect world.estate.hillside.springs.size == 6 and world.estate.hillside.fields.size > 300
  work = read(write(world.work())) else panic("it should be read")
  expect work == world.work() and are_alike(World.of(work), world)
}

test "a file that's empty, cut short, longer, changed or not ours is refused" {
  file = write(World().work())
  var changed = copy file
  changed[file.size / 2] ^= 1
  expect read(file) is not none
  for bad in [[], file[..3], file[..file.size / 2], file[..file.size - 1], file + [0], changed] {
    expect read(bad) is none
  }

  // These have the right checksum.
  for contents in ["", heading, "{heading}nonsense", "A picture"] {
    var other = concat([contents])
    other.put_le32(crc.crc32(0, other))
    expect read(other) is none
  }
}

pub type Fault =
  | high_wall
  | fed_from_lower
  | shared_cell
  | low_flow
  | seventh_spring
  | flow_too_great
  | flow_off_the_scale
  | wrong_level
  | wrong_spring
  | short_ground
  | spring_twice
  | spring_in_field
  | no_route
  | no_circle
  | no_cells
  | tiny_field
  | outside_circle
  | huge_circle
  | no_center
  | site_twice
  | site_of_no_spring
  | site_in_the_wild

// Gives six springs' work one fault. Its checksum is made afterward, so only a rule can refuse it.
pub fn with_fault(take sound: Work, fault: Fault) -> Work {
  var work = sound
  (hillside, last) = (work.hillside() catch _ { panic("it's sound") }, work.fields.size - 1)
  field = copy work.fields[last]
  beside = field.cells.flat_map(cell => grid.around(cell))
  match fault {
    :high_wall => {
      wild = beside.first_where(cell => hillside.is_free(cell)) else panic("it has a wild side")
      work.ground[wild] = field.level - 4000
    }
    :fed_from_lower => {
      (high, inlet) = uphill_spillway(work)
      work.fields[high].inlet = inlet
      work.fields[high].spring = work.fields[hillside.owners[inlet.from] else 0].spring
    }
    :shared_cell => {
      work.fields[last].cells = (field.cells + [field.inlet.from]).sorted()
      work.fields[last].level = balanced_level(work.fields[last].cells, work.ground)
    }
    :low_flow => work.flow = 20_000
    :seventh_spring => {
      work.springs.push(cell_near(vec2(30, 200)))
      work.routes.push(Route())
    }
    :flow_too_great => work.flow = 820_000
    :flow_off_the_scale => work.flow = 790_000
    :wrong_level => work.fields[last].level += 1
    :wrong_spring => work.fields[last].spring = (field.spring + 1) % 6
    :short_ground => work.ground.truncate(grid.cell_count - 1)
    :spring_twice => work.springs[5] = work.springs[4]
    :spring_in_field => work.springs[5] = field.cells[0]
    :no_route => work.routes.truncate(5)
    :no_circle => work.circles.truncate(last)
    :no_cells => work.fields[last].cells.clear()
    :tiny_field => {
      work.fields[last].cells = [field.inlet.to]
      work.fields[last].level = work.ground[field.inlet.to]
      work.sites.clear()
    }
    :outside_circle => work.circles[last] = work.circles[0]
    :huge_circle => work.circles[last].radius = 47
    :no_center => work.circles[last].center.x = F32.nan()
    :site_twice => work.sites.push(work.sites[0])
    :site_of_no_spring => work.sites[0].spring = 6
    :site_in_the_wild => work.sites[0].inlet = Spillway { from: 0, to: 1 }
  }

  work
}

// A field, and a spillway into it from a lower one that's older.
fn uphill_spillway(work: Work) -> (Size, Spillway) {
  owners = (work.hillside() catch _ { panic("it's sound") }).owners
  for k, field in work.fields {
    for to in field.cells {
      for from in grid.around(to) {
        if owners[from] is some(older) and older < k and work.fields[older].level < field.level {
          return (k, Spillway { from, to })
        }
      }
    }
  }

  panic("some field is above an older one")
}

test "work that breaks any rule or limit is refused" {
  set_time_limit(2m)
  work = crowded(60.0).work()
  expect read(write(work)) is not none
  expect Fault.all.filter(fault => read(write(with_fault(work, fault))) is not none) == []
}

test "a field that crosses a contour is refused, though the hillside would allow it" {
  var work = World().work()
  work.sites.clear()
  (estate, last) = (Estate.of(work), work.fields.size - 1)
  (field, circle) = (copy work.fields[last], copy work.circles[last])
  below = field.cells.flat_map(cell => grid.around(cell)).first_where(cell => {
    estate.hillside.is_free(cell)
      and estate.survey.contours[cell] < estate.survey.tier(field.cells[0]) - 0.01
      and (center_of(cell) - circle.center).length() < circle.radius
  }) else panic("there's wild ground below it")

  work.fields[last].cells = (field.cells + [below]).sorted()
  work.fields[last].level = balanced_level(work.fields[last].cells, work.ground)
  expect Estate.of(work) succeeds
  expect read(write(work)) is none
}

// Does with a world what a frame of the page does, and then what a person might.
fn use(edit world: World) {
  world.pass_time(2.0)
  hillside = world.estate.hillside
  _ = (Totals.of(hillside), spillways.on(world.estate), village.on(world.estate))
  _ = world.estate.stakes_ahead()
  if not hillside.fields.is_empty() {
    field = hillside.fields.size - 1
    _ = (FieldReport.of(hillside, field), chain.thread(Touch { field, at: 0 }, hillside))
  }

  world.obey(:set_flow(20_000))
  world.pass_time(1.0)
  expect read(write(world.work())) == world.work()
}

test "the last seed has a mountain after it" {
  var world = World.of(Work { ..World().work(), seed: each(Int.max_value(), -5) })
  world.obey(:new_mountain)
  use(edit world)
}

// Nearly all of a file is the ground, so most changes are made near its ends.
test "whatever is written in a file, it's refused or can be used" (seed: u32) {
  set_time_limit(5m)
  var rng = random.new(seed), world = World()
  world.obey(:lead_from(worlds.uv_of(world, center_of(world.estate.hillside.springs[0]))))
  for k in 1..=3 { world.obey(:lead_to(vec2(0.2 * F32(k), 0.9))) }
  sound = write(world.work())
  for _ in 0..12 {
    var file: List<u8> = copy sound[..sound.size - 4]
    at = rng.below([200, 3000, file.size][rng.below(3)])
    file[if rng.below(2) == 0 { at } else { file.size - 1 - at }] = u8(rng.below(256))
    file.put_le32(crc.crc32(0, file))
    var opened = World.of(read(file) else continue)
    use(edit opened)
  }
}
