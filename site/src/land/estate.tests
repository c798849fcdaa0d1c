import random
import shading { vec2 }
import ./brush { Brush }
import ./helpers { finish, with_spring }
import ./mountain
import ./places { cell_near, cells_within }

fn grown(seed: Int, flow: Size) -> Estate {
  var estate = with_spring(seed, flow)
  finish(edit estate)
  estate
}

test "the builders use nearly all of a spring's water" {
  hillside = grown(each(1, 2, 3), 100_000).hillside
  expect 9900 <= hillside.owners.count(owner => owner is not none) <= 10_000
}

test "a field isn't begun until the water has reached its spillway" {
  estate = grown(1, 60_000)
  for field, share in estate.hillside.water.shares {
    if share.source is :field(above) {
      spillway = center_of(estate.hillside.fields[field].inlet.from)
      expect estate.layouts[field].begun >= estate.layouts[above].wet_at(spillway)
    }
  }
}

test "each field is in one piece, and keeps to one tier" {
  estate = grown(each(1..=8), 60_000)
  for field in estate.hillside.fields {
    cells = Set.of(field.terrace.patches.map(patch => patch.cell))
    var reached: List<Cell> = [field.inlet.to], next = 0
    while next < reached.size {
      expect estate.survey.tier(reached[next]) == estate.survey.tier(field.inlet.to)
      for other in grid.around(reached[next]) {
        if cells.has(other) and not reached.has(other) { reached.push(other) }
      }

      next += 1
    }

    expect reached.size == cells.size
  }
}

test "a spring that's too weak for the smallest field builds nothing" {
  expect grown(1, 80).hillside.fields.is_empty()
}

fn area(estate: Estate) -> Int { estate.hillside.owners.count(owner => owner is not none) }

test "raising the ground clears the fields under the brush, and they grow again on the new shape" {
  var estate = grown(1, 200_000)
  before = copy estate.hillside
  place = mountain.shoulder(1) + vec2(0, 70)
  estate.reshape(Brush.raise.stroke(before.ground, place, 0.5))
  expect estate.hillside.ground[cell_near(place)] - before.ground[cell_near(place)] > 1400
  expect cells_within(30, place).all(cell => estate.hillside.owners[cell] is none)

  // A field is kept as it was if the brush missed the whole of its chain.
  brushed = cells_within(brush.brush_radius, place).filter_map(cell => before.owners[cell])
  for k, field in before.fields {
    if not before.water.chain(k).any(link => brushed.has(link)) {
      expect estate.hillside.fields.has(field)
    }
  }

  finish(edit estate, start: 100)
  expect area(estate) > 19_900
  expect cells_within(30, place).count(cell => estate.hillside.owners[cell] is not none) > 1000
}

test "the other brushes lower the ground, and draw it toward one level" {
  ground = mountain.ground(1)
  place = mountain.shoulder(1)
  middle = ground[cell_near(place)]
  expect Brush.lower.stroke(ground, place, 1).all(((cell, height)) => height <= ground[cell])
  for (cell, height) in Brush.flatten.stroke(ground, place, 1) {
    expect (height - middle).abs() <= (ground[cell] - middle).abs()
    if (center_of(cell) - place).length() < 8 { expect height == middle }
  }
}

// The plain way: keep the brush off each field and its neighbors, and build the hillside afresh.
fn reshape_wild_plainly(edit estate: Estate, heights: [(Cell, Height)]) {
  farmed = estate.hillside.fields.flat_map(field => field.terrace.cells())
  spared = Set.of(farmed + farmed.flat_map(cell => grid.around(cell)))
  wild = heights.filter(((cell, _)) => not spared.has(cell))
  if wild.any(((cell, height)) => height != estate.hillside.ground[cell]) { estate.reshape(wild) }
}

// One spring has fields and the other has none, and the brush often covers both.
test "shaping the wild ground keeps every field, and agrees with building them all again" (
  seed: u32,
) {
  set_time_limit(5m)
  var rng = random.new(seed), estate = grown(1, 20_000 * (1 + rng.below(3)))
  expect estate.add_spring(mountain.shoulder(1) + vec2(0, -12))
  fields = copy estate.hillside.fields
  var plain = copy estate
  for _ in 0..4 {
    place = mountain.shoulder(1) + vec2(F32(rng.below(120) - 60), F32(rng.below(90) - 40))
    heights = Brush.all[rng.below(3)].stroke(
      estate.hillside.ground,
      place,
      F32([0.0, 0.1, 2.0, 50.0][rng.below(4)]),
    )
    estate.reshape_wild(heights)
    reshape_wild_plainly(edit plain, heights)
    expect estate.hillside.fields == fields and estate == plain
  }
}

test "the builders take up wild ground that was shaped beside their fields" {
  var estate = grown(1, 100_000)
  (before, place) = (copy estate.hillside, estate.layouts[estate.layouts.size - 1].center)
  estate.reshape_wild(each(Brush.all).stroke(before.ground, place, 1))
  shaped =
    cells_within(32, place).filter(cell => estate.hillside.ground[cell] != before.ground[cell])
  estate.set_flow(400_000)
  finish(edit estate, start: 100)
  farmed = shaped.count(cell => estate.hillside.owners[cell] is not none)
  expect estate.hillside.fields[..before.fields.size] == before.fields
  expect shaped.size > 1000 and farmed > shaped.size / 2
}

test "when the spring weakens, the oldest fields keep their water" {
  var estate = grown(1, 200_000)
  before = copy estate.hillside.fields
  estate.set_flow(100_000)
  kept = List
    .filled_by(before.size, k => k)
    .count(k => before[..k + 1].sum(field => field.terrace.area()) <= 10_000)
  expect kept > 30 and estate.hillside.fields[..kept] == before[..kept] and area(estate) <= 10_000
}

test "turning the flow up keeps every field, and the builders go on to use the new water" {
  var estate = grown(each(1, 2), 50_000)
  before = copy estate.hillside.fields
  estate.set_flow(80_000)
  expect estate.hillside.fields == before
  finish(edit estate, start: 100)
  expect estate.hillside.fields[..before.size] == before and 7900 <= area(estate) <= 8000
}

test "turning the flow down takes no field until there's a liter too little" {
  var estate = grown(1, 50_000)
  (before, drunk) = (copy estate.hillside.fields, area(estate) * 10)
  estate.set_flow(drunk)
  expect estate.hillside.fields == before and estate.hillside.water.supplies[0].spare == 0
  estate.set_flow(drunk - 1)
  expect estate.hillside.fields == before[..before.size - 1]
}

test "a spring can't be marked among fields, and one beside them takes nothing from them" {
  var estate = grown(1, 200_000)
  before = copy estate.hillside
  expect not estate.add_spring(mountain.shoulder(1) + vec2(0, 30))
  expect estate.add_spring(mountain.shoulder(1) + vec2(0, -12))
  finish(edit estate, start: 100)
  expect estate.hillside.fields[..before.fields.size] == before.fields
  expect estate.hillside.water.shares.count(share => share.spring == 1) > 10
}

test "when a spring is stopped, another takes over the fields that it can, and the rest go wild" {
  var estate = grown(1, 100_000)
  before = copy estate.hillside.fields
  expect estate.add_spring(mountain.shoulder(1) + vec2(0, -12))
  finish(edit estate, start: 100)
  estate.set_flow(200_000)
  estate.remove_spring(estate.hillside.springs[0])
  expect before.count(field => estate.hillside.fields.any(kept => kept.terrace == field.terrace))
    > 20
  estate.remove_spring(estate.hillside.springs[0])
  expect estate.hillside.surface == estate.hillside.ground
}

test "a spring that's dug under finds a new way out" {
  var estate = grown(1, 30_000)
  estate.reshape(
    Brush.lower.stroke(estate.hillside.ground, mountain.shoulder(1), each(0.3, 0.7, 2))
  )
  estate.move_idle_springs()
  finish(edit estate, start: 100)
  expect estate.hillside.springs.size == 1 and area(estate) > 100
}

test "an idle spring stays, if leaving its cell would spoil the only site nearby" {
  // A plain has one knoll. The spring is on a step beside a rock, which no floor could be next to.
  var ground = List<Height>.filled(grid.cell_count, 49_300)
  (spring, knoll) = (cell_near(vec2(20, 20)), cell_near(vec2(20, 24)))
  for cell in grid.around(knoll) { ground[cell] = 49_800 }
  for cell in grid.around(spring) { ground[cell] = 49_400 }
  ground[knoll] = 50_400
  ground[spring] = 50_100
  ground[spring - 1] = 50_820

  var estate = Estate(ground, 1000)
  estate.hillside.add_spring(spring, 1000)
  estate.routes.push(Route())
  expect estate.survey.spring_site(estate.hillside, center_of(spring)) == knoll
  estate.move_idle_springs()
  expect estate.hillside.springs == [spring]
}

test "a spring that's marked on flattened ground waters a field" {
  var estate = Estate(mountain.ground(2), 3000)
  place = vec2(280, 150)
  for _ in 0..60 {
    estate.reshape(Brush.flatten.stroke(estate.hillside.ground, place, 0.067))
  }

  expect estate.add_spring(place - 7)
  finish(edit estate)
  expect not estate.hillside.fields.is_empty()
}

test "wherever a spring can be marked, it waters a field" {
  var marked = 0
  for k in 0..60 {
    var estate = Estate(mountain.ground(k / 20), 3000)
    if not estate.add_spring(vec2(random(k), random(k + 99)) * places.map_size) { continue }
    marked += 1
    finish(edit estate)
    expect not estate.hillside.fields.is_empty()
  }

  expect marked > 40
}

// A contour strays from the true level, so on gentle ground a lower tier needn't be lower. The
// heights span a whole tier, and the slopes run from dead flat to too steep.
test "on ground of any slope and roughness, a spring that's marked waters a field" (seed: u32) {
  set_time_limit(2m)
  var rng = random.new(seed), ground = List<Height>.filled(grid.cell_count, 60_000)
  (base, fall, roughness) = (60_000 + rng.below(1400), rng.below(30).pow(2), rng.below(20).pow(2))
  for cell in cells_within(40, vec2(40, 40)) {
    ground[cell] = base + (40 - grid.row_of(cell)) * fall + rng.below(roughness + 1)
  }

  var estate = Estate(ground, 3000)
  if not estate.add_spring(vec2(40, 40)) { return }
  finish(edit estate)
  expect not estate.hillside.fields.is_empty()
}

type Change = paint(Brush, x: u8, y: u8) | spring(x: u8, y: u8) | flow(u16) | build

// The rules are proved. This looks for a panic in the code that feeds them.
test "any changes leave a layout for each field, and a survey of the present ground" (
  changes: [Change; 4],
) {
  set_time_limit(5m)
  var estate = with_spring(1, 20_000)
  for change in changes {
    match change {
      :paint(tool, x, y) =>
        estate.reshape(tool.stroke(estate.hillside.ground, vec2(F32(x) * 1.5, F32(y)), 9))
      :spring(x, y) => _ = estate.add_spring(vec2(F32(x) * 1.5, F32(y)))
      :flow(flow) => estate.set_flow(flow)
      :build => finish(edit estate)
    }
  }

  expect estate.layouts.size == estate.hillside.fields.size
  expect estate.survey.contours == Survey(estate.hillside.ground).contours
}
