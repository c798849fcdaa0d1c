import random
import shading { vec2 }
import ./archive
import ./land/places { cell_near }
import ./picture/chain
import ./picture/mist
import ./picture/spillways
import ./picture/springs { Spring }
import ./picture/village
import ./report { FieldReport }
import ./rules/hillside { Field, Hillside }
import ./tabs { pixel_on, window, world_after }
import ./worlds { are_alike, brush_down, lead, spring_uv, stroke, uv_of }

fn bare() -> World {
  var world = World()
  world.obey(:new_mountain)
  world
}

test "a tap marks a spring where it points, and a second tap stops it" {
  var world = bare()
  world.obey(:toggle_spring(uv_of(world, vec2(120, 140))))
  [spring] = world.estate.hillside.springs else panic("there should be one spring")
  expect (places.center_of(spring) - vec2(120, 140)).length() < 8
  world.pass_time(5.0)
  expect world.estate.hillside.fields.size > 5

  world.obey(:toggle_spring(pixel_on(world, spring) / window))
  expect world.estate.hillside.springs.is_empty() and world.estate.hillside.fields.is_empty()
}

test "a tap on a spring's pool stops that spring, and not an older one close behind it" {
  var world = bare()
  for row in [130, 136] { expect world.estate.add_spring(vec2(120, F32(row))) }
  [older, newer] = copy world.estate.hillside.springs else panic("there should be two springs")
  world.obey(:toggle_spring((pixel_on(world, newer) - vec2(0, 3)) / window))
  expect world.estate.hillside.springs == [older]
}

test "a tap on the top of a spring's banner stops it" {
  var world = bare()
  expect world.estate.add_spring(vec2(120, 130))
  world.obey(
    :toggle_spring((pixel_on(world, world.estate.hillside.springs[0]) - vec2(3, 25)) / window)
  )
  expect world.estate.hillside.springs.is_empty()
}

test "a spring can't be marked in the sky, or once there are six" {
  var world = bare()
  expect world.obey(:toggle_spring(vec2(0.5, 0.01))) fails Mishap.in_the_sky
  for k in 1..=6 {
    world.obey(:toggle_spring(uv_of(world, vec2(F32(k) * 45, 170))))
  }

  expect world.obey(:lead_from(uv_of(world, vec2(330, 170)))) fails Mishap.too_many_springs
  world.obey(:lead_to(vec2(0.5, 0.9)))
  expect world.estate.stakes_ahead().is_empty()
}

test "a spring can't be marked in the sea of cloud behind the ridge" {
  var world = bare()
  expect world.obey(:toggle_spring(vec2(140, 285) / window)) fails Mishap.in_the_sky
}

test "wherever the window is tapped, a spring that's marked has its banner in sight" {
  set_time_limit(2m)
  var world = World(), marked = 0
  for _ in 0..each(1..=3) { world.obey(:new_mountain) }

  // This drags the foot of the picture into the window.
  world.obey(:move_camera(vec2(0.5, 0.5), vec2(0, -1), 1))
  for k in 0..24 * 25 {
    var tapped = copy world
    tapped.obey(:toggle_spring(vec2(F32(k % 24) / 23, F32(k / 24) / 24))) catch _ { continue }
    marked += 1
    Spring { place, height } = springs.on(tapped.estate)[0]
    expect mist.sunk_share(place, height + 5.5, 0) <= 0.5
    behind = place_under(camera.project(place, height + 9), tapped.estate.hillside)
    expect (behind?.y else 0) <= place.y
  }

  expect marked > 350
}

test "a drag that can't mark a spring leaves the stakes that are standing" {
  var world = bare()
  lead(edit world, vec2(120, 110), vec2(40, 190), 8)
  expect world.obey(:lead_from(vec2(0.5, 0.01))) fails Mishap.in_the_sky
  world.obey(:lead_to(vec2(0.5, 0.9)))
  expect world.estate.stakes_ahead().size == 8
}

test "two springs that are led at once both get to the ends of their routes" {
  var world = bare()
  world.obey(:set_flow(80_000))
  lead(edit world, vec2(120, 110), vec2(40, 190), 8)
  lead(edit world, vec2(300, 110), vec2(220, 190), 8)
  expect world.estate.stakes_ahead().size == 16
  world.pass_time(60.0)
  for end in [vec2(40, 190), vec2(220, 190)] {
    expect places.cells_within(15, end).any(cell => world.estate.hillside.owners[cell] is not none)
  }
}

test "a spring that a brush moves keeps its route" {
  var world = bare()
  lead(edit world, vec2(120, 110), vec2(40, 190), 8)
  spring = world.estate.hillside.springs[0]
  stroke(edit world, :lower, spring_uv(world, 0), 0.2)
  world.pass_time(0.1)
  expect world.estate.hillside.springs[0] != spring
  expect world.estate.stakes_ahead().size >= 7
}

test "a brush moves the ground by how long it's held, whatever the frame rate" {
  var world = World()
  (cell, frames) = (cell_near(vec2(320, 180)), each(10, 60, 144))
  (before, fields) = (world.estate.hillside.ground[cell], world.estate.hillside.fields.size)
  for command in brush_down(:raise, uv_of(world, vec2(320, 180))) { world.obey(command) }
  for _ in 0..frames { world.pass_time(1.0 / F64(frames)) }
  expect 2750 < world.estate.hillside.ground[cell] - before <= 3010
  expect world.estate.hillside.fields.size == fields

  world.obey(:lift_brush)
  world.pass_time(1.0)
  expect world.estate.hillside.fields.size > fields
}

test "when a touched field is lost, the next one on its ground isn't lit" {
  var world = World()
  world.obey(:touch(uv_of(world, mountain.shoulder(1) + vec2(0, 30))))
  expect world.lit_chain() is not none
  world.obey(:set_flow(0))
  world.pass_time(0.1)
  world.obey(:set_flow(first_flow))
  world.pass_time(30.0)
  expect world.lit_chain() is none and world.dimness == 0
}

test "the picture is told of each change but a new field, and never by a number that it has seen" {
  var world = World(), revisions: List<Int> = [world.estate.revision]
  work = world.work()
  world.pass_time(1.0)
  expect world.estate.revision == revisions[0] and world.work() != work
  for k in 0..7 {
    match k {
      0 => world.obey(:set_flow(600_000))
      1 | 2 => stroke(edit world, :raise, uv_of(world, vec2(320, 180)), 0.1, spares_fields: k == 1)
      3 => world.obey(:toggle_spring(uv_of(world, vec2(60, 160))))
      4 => world.obey(:toggle_spring(spring_uv(world, 1)))
      5 => world.obey(:new_mountain)
      else => world.restore(work)
    }

    expect not revisions.has(world.estate.revision)
    revisions.push(world.estate.revision)
  }
}

// Each field is drawn by its layout, which has to go with it when the fields are numbered afresh.
fn expect_fields_as_staked_out(estate: Estate) {
  for k, field in estate.hillside.fields {
    (layout, cells) = (estate.layouts[k], field.terrace.cells())
    expect cells.has(cell_near(layout.center))
    for cell in cells {
      expect (places.center_of(cell) - layout.center).length() <= layout.radius
      expect estate.survey.tier(cell) == estate.survey.tier(cells[0])
    }
  }
}

// It all happens close to the summit, so that springs, fields and brushes get in each other's way.
test "through any session, fields keep to their contours and layouts, and can be shown" (
  seed: u32,
) {
  set_time_limit(5m)
  var rng = random.new(seed), world = bare()
  world.obey(:set_flow(40_000))
  for _ in 0..24 {
    offset = vec2(F32(rng.below(120) - 60), F32(rng.below(80) - 10))
    uv = uv_of(world, mountain.shoulder(world.seed) + offset)
    springs = copy world.estate.hillside.springs
    match rng.below(10) {
      0 => world.obey(:set_flow(20_000 * (1 + rng.below(4))))
      1 => if not springs.is_empty() {
        world.obey(:toggle_spring(spring_uv(world, rng.below(springs.size))))
      }
      2 | 3 => stroke(edit world, Brush.all[rng.below(3)], uv, 0.3)
      4 => {
        world.obey(:lead_from(uv)) catch _ { continue }
        world.obey(:lead_to(uv + vec2(0.1, 0.1)))
      }
      5 | 6 => {
        before = copy world.estate
        stroke(edit world, Brush.all[rng.below(3)], uv, 0.3, spares_fields: true)
        expect world.work().fields == before.work(world.seed).fields
        expect world.estate.layouts == before.layouts
      }
      else => world.obey(:toggle_spring(uv)) catch _ { continue }
    }

    world.pass_time(4.0)
    hillside = world.estate.hillside
    expect_fields_as_staked_out(world.estate)
    expect are_alike(World.of(world.work()), world)
    expect archive.read(archive.write(world.work())) == world.work()
    expect spillways.on(world.estate).size == hillside.fields.size
    _ = village.on(world.estate)
    if hillside.fields.is_empty() { continue }
    field = rng.below(hillside.fields.size)
    expect not chain.thread(LitChain { field, since: 0 }, hillside).is_empty()
    expect FieldReport.of(hillside, field).area == hillside.owners.count(owner => owner == field)
  }
}

// The builders get no time here, so no stake is ever reached.
test "through any session, a spring's stakes stand until it's stopped or led again" (seed: u32) {
  set_time_limit(5m)
  var rng = random.new(seed), world = bare(), routes = List<List<Vec2>>()
  for _ in 0..12 {
    springs = copy world.estate.hillside.springs
    uv = if rng.below(2) == 0 and not springs.is_empty() {
      spring_uv(world, rng.below(springs.size))
    } else {
      vec2(F32(rng.float()), F32(rng.float()))
    }

    found = world.spring_at(uv).map(cell => springs.find(cell) else panic("it's a spring"))
    match rng.below(6) {
      0 => world.obey(:set_flow(20_000 * (1 + rng.below(4))))
      1 => stroke(edit world, Brush.all[rng.below(3)], uv, 0.3)
      2 => {
        _ = world.obey(:toggle_spring(uv)) catch _ {}
        if found is some(spring) { routes.remove(spring) }
      }
      else => {
        _ = world.obey(:lead_from(uv)) catch _ {}
        far = vec2(if uv.x < 0.5 { 0.9 } else { 0.1 }, 0.7)
        world.obey(:lead_to(far))
        stake = world.place_at(far) else panic("that's on the mountain")
        if found is some(spring) {
          routes[spring] = [stake]
        } else if world.estate.hillside.springs.size > springs.size {
          routes.push([stake])
        }
      }
    }

    if routes.size < world.estate.hillside.springs.size { routes.push([]) }
    expect world.estate.stakes_ahead() == routes.flat_map(stakes => stakes)
  }
}

// ## Who keeps the water

// The first spring is at (251, 77).
fn with_two_springs(second: Vec2) -> World {
  var world = bare()
  world.obey(:set_flow(200_000))
  for place in [vec2(251, 77), second] { expect world.estate.add_spring(place + 0.5) }
  world.pass_time(300.0)
  world
}

fn fields_of(spring: Size, hillside: Hillside) -> List<Field> {
  List
    .filled_by(hillside.fields.size, k => k)
    .filter(k => hillside.water.shares[k].spring == spring)
    .map(k => hillside.fields[k])
}

fn stop_first_spring(edit world: World) { world.obey(:toggle_spring(spring_uv(world, 0))) }

test "stopping a spring takes no field from its neighbor" {
  set_time_limit(2m)
  var world = with_two_springs(vec2(291, 77))
  own = fields_of(1, world.estate.hillside)
  expect fields_of(0, world.estate.hillside).size == 148 and own.size == 132
  stop_first_spring(edit world)
  expect world.estate.hillside.springs == [cell_near(vec2(291, 77))]
  expect own.count(field => world.estate.hillside.fields.has(field)) == 132
}

test "a dab beside a spring takes no field from its neighbor" {
  set_time_limit(2m)
  var world = with_two_springs(vec2(322, 78))
  own = fields_of(1, world.estate.hillside)
  expect fields_of(0, world.estate.hillside).size == 143 and own.size == 132
  world.estate.reshape(Brush.raise.stroke(world.estate.hillside.ground, vec2(231.5, 77.5), 0.1))
  kept = fields_of(1, world.estate.hillside)
  expect own.count(field => kept.has(field)) == 132
}

test "with a lower flow, each spring first waters those of its own fields that it still can" {
  set_time_limit(2m)
  var world = with_two_springs(vec2(322, 78))
  before = copy world.estate.hillside
  var staying = List<Int>(), spare = [100_000, 100_000]
  for k, share in before.water.shares {
    if share.source is :field(above) and not staying.has(above) { continue }
    if share.need > spare[share.spring] { continue }
    spare[share.spring] -= share.need
    staying.push(k)
  }

  world.obey(:set_flow(100_000))
  after = world.estate.hillside
  expect staying.size == 127 and staying.count(was => after.fields.has(before.fields[was])) == 127
  for k, was in staying {
    expect after.fields[k] == before.fields[was]
    expect after.water.shares[k].spring == before.water.shares[was].spring
  }
}

test "fields that a spring takes over count as younger than its own" {
  set_time_limit(2m)
  var world = World()
  expect world.estate.add_spring(vec2(197.5, 76.5))
  world.pass_time(300.0)
  own = fields_of(1, world.estate.hillside)
  expect fields_of(0, world.estate.hillside).size == 306 and own.size == 10
  stop_first_spring(edit world)
  fields = world.estate.hillside.fields
  for k, field in own { expect fields.find(field) == k }
  expect fields.size > 10 + 306 / 2
}

// ## Stakes that wait

// It begins at the first spring.
const route_start = vec2(157.5, 77.5)
const route_end = vec2(287.5, 157.5)

fn with_spent_spring() -> World {
  var world = World()
  world.obey(:set_flow(20_000))
  world.pass_time(120.0)
  expect world.estate.hillside.fields.size == 8
  world
}

fn nearest_field_to(place: Vec2, world: World) -> F32 {
  cells = world.estate.hillside.fields.flat_map(field => field.terrace.cells())
  cells.map(cell => (places.center_of(cell) - place).length()).min() else panic("there's no field")
}

test "a spent spring's stakes all stand until the flow is turned up, and are then followed" {
  var world = with_spent_spring()
  lead(edit world, route_start, route_end, 100)
  stakes = world.estate.stakes_ahead()
  world.pass_time(60.0)
  expect stakes.size > 9 and world.estate.stakes_ahead() == stakes
  expect world.estate.routes[0].is_waiting()

  world.obey(:set_flow(100_000))
  world.pass_time(0.1)
  expect not world.estate.routes[0].is_waiting()
  world.pass_time(60.0)
  expect nearest_field_to(route_end, world) < 15 and world.estate.stakes_ahead().is_empty()
}

test "when the water runs out along a route, the stakes beyond wait for more" {
  var world = with_spent_spring()
  world.obey(:set_flow(40_000))
  lead(edit world, route_start, route_end, 100)
  world.pass_time(120.0)
  expect 70 < nearest_field_to(route_end, world) < 90 and world.estate.spare(0) < 500
  expect world.estate.routes[0].is_waiting() and world.estate.stakes_ahead().size >= 5

  world.obey(:set_flow(200_000))
  world.pass_time(60.0)
  expect nearest_field_to(route_end, world) < 15 and world.estate.stakes_ahead().is_empty()
}

test "waiting stakes outlast another spring's work, and go with their spring, route or mountain" {
  var world = with_spent_spring(), unled = copy world
  lead(edit world, route_start, route_end, 100)
  stakes = world.estate.stakes_ahead()
  world.obey(:toggle_spring(uv_of(world, vec2(60, 160))))
  unled.obey(:toggle_spring(uv_of(unled, vec2(60, 160))))
  for _ in 0..20 {
    world.pass_time(0.5)
    unled.pass_time(0.5)
    expect world.estate.hillside.fields == unled.estate.hillside.fields
  }

  expect world.estate.spare(1) < 500 and world.estate.stakes_ahead() == stakes
  uv = spring_uv(world, 0)
  world.obey(each(Command.toggle_spring(uv), Command.lead_from(uv), Command.new_mountain))
  expect world.estate.stakes_ahead().is_empty()
  expect not world.estate.has_waiting_stakes()
}

// ## Work that comes back

test "work comes back as it was, with no chain lit or brush down, and the same view and hour" {
  var world = world_after(70)
  before = copy world
  world.obey(:new_mountain)
  world.obey(:set_flow(40_000))
  world.obey(:toggle_spring(uv_of(world, vec2(157, 100))))
  world.pass_time(10.0)
  cell = world.estate.hillside.fields[0].inlet.to
  world.obey(:touch(pixel_on(world, cell) / window))
  for command in brush_down(:raise, pixel_on(world, cell) / window) { world.obey(command) }
  world.obey(:move_camera(vec2(0.3, 0.3), vec2(0, 0), 2))
  (view, hour) = (copy world.camera, world.now())
  expect world.lit_chain() is not none and before.estate.hillside.owners[cell] is not none

  world.restore(before.work())
  expect world.lit_chain() is none and world.camera == view and world.now() == hour
  expect world.estate.flow == first_flow and world.estate.hillside.fields.size == 303
  world.pass_time(60.0)
  expect are_alike(world, before)
}

test "fields that come back show finished, and the builders carry on at their usual pace" {
  var world = world_after(each(0, 20, 40)), back = World.of(world.work())
  expect back.estate.layouts.all(layout => layout.wet_at(layout.center + layout.radius) < 0)
  for _ in 0..20 {
    world.pass_time(0.25)
    back.pass_time(0.25)
    expect (back.estate.hillside.fields.size - world.estate.hillside.fields.size).abs() <= 2
  }
}

test "stakes that come back still wait, and are followed once there's water" {
  var world = with_spent_spring()
  lead(edit world, route_start, route_end, 100)
  world.pass_time(1.0)
  var back = World.of(world.work())
  expect back.estate.has_waiting_stakes()
  back.pass_time(60.0)
  expect are_alike(back, world)
  back.obey(:set_flow(100_000))
  back.pass_time(60.0)
  expect nearest_field_to(route_end, back) < 15 and back.estate.stakes_ahead().is_empty()
}
