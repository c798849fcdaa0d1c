import random
import shading { Vec2, vec2 }
import ../rules/grid { Height, cell_count, row_of }
import ./brush { Brush }
import ./helpers { finish, with_spring }
import ./mountain

// Leads a weak spring in a straight line, and returns how near its fields come to the line's end.
fn miss_after_leading(offset: Vec2, is_led: Bool = true) -> F32 {
  var estate = with_spring(1, 80_000), builders = Builders()
  start = mountain.shoulder(1)
  for k in 1..=40 {
    if is_led {
      estate.lead(estate.hillside.springs[0], start + offset * (F32(k) / 40))
    }
  }

  for tick in 0..1200 { builders.carry_on(edit estate, F32(tick) / 10) }
  expect estate.stakes_ahead().is_empty() and estate.hillside.water.supplies[0].spare < 500
  expect estate.blocked_routes() == 0
  cells = estate.hillside.fields.flat_map(field => field.terrace.patches.map(patch => patch.cell))
  cells.map(cell => (center_of(cell) - start - offset).length()).min()
    else panic("nothing was built")
}

test "a spring can be led far across the slope, where it wouldn't go by itself" {
  offset = vec2(each(-130, 130), 80)
  expect miss_after_leading(offset) < 15
  expect miss_after_leading(offset, is_led: false) > 45
}

test "stakes that lead uphill are given up, and the water is used below" {
  expect miss_after_leading(vec2(0, -40)) > 25
}

// ## Waiting for water

// Leads the first spring in a straight line.
fn lead(edit estate: Estate, offset: Vec2) {
  spring = estate.hillside.springs[0]
  estate.clear_route(spring)
  for k in 1..=40 {
    estate.lead(spring, center_of(spring) + offset * (F32(k) / 40))
  }
}

fn spend(edit estate: Estate, start: F32 = 0) {
  finish(edit estate, start: start)
  estate.review_routes()
}

fn with_waiting_stakes(seed: Int, flow: Size) -> Estate {
  var estate = with_spring(seed, flow)
  spend(edit estate)
  lead(edit estate, vec2(60, 140))
  expect estate.routes[0].is_waiting()
  estate
}

test "a field that's squeezed out of the leftover water doesn't end the wait" {
  var estate = with_waiting_stakes(11, 100_000)
  before = copy estate
  estate.set_flow(100_000)
  var builders = Builders()
  for tick in 0..100 {
    builders.carry_on(edit estate, 1000 + F32(tick) / 10)
    expect estate.routes[0].is_waiting() and estate.stakes_ahead() == before.stakes_ahead()
  }

  expect estate.hillside.fields.size == before.hillside.fields.size + 1
}

test "a little new water ends the wait, and goes toward the first waiting stake" {
  var estate = with_spring(1, 2000), builders = Builders()
  spend(edit estate)
  spring = estate.hillside.springs[0]
  stake = center_of(spring) + vec2(each(-60, 60), 20)
  estate.lead(spring, stake)
  estate.set_flow(7000)
  nearest = estate.sites.min_by(site => site.distance(stake))
  builders.carry_on(edit estate, 1000)
  expect not estate.routes[0].is_waiting()
    and estate.hillside.fields.last()?.inlet == nearest?.inlet
}

test "water that a brush frees takes the builders on along the stakes" {
  var estate = with_waiting_stakes(1, 60_000)
  stakes = estate.stakes_ahead().size
  estate.reshape(
    Brush.raise.stroke(estate.hillside.ground, mountain.shoulder(1) + vec2(-60, 40), 0.1)
  )
  spend(edit estate, start: 1000)
  expect estate.routes[0].is_waiting() and estate.stakes_ahead().size < stakes
}

test "a spring grows as if it were alone, while the sites of one that waits are tried again" {
  var estate = with_waiting_stakes(2, 40_000), alone = Estate(mountain.ground(2), 40_000)
  expect estate.add_spring(vec2(80, 150)) and alone.add_spring(vec2(80, 150))
  expect estate.sites.count(site => site.spring == 0) > 100
  if each(false, true) { lead(edit estate, vec2(40, 120)) }
  var builders = Builders(), others = Builders()
  for tick in 0..100 {
    builders.carry_on(edit estate, 1000 + F32(tick) / 10)
    others.carry_on(edit alone, 1000 + F32(tick) / 10)
    expect estate.spare(1) == alone.spare(0)
    expect estate.routes[0].is_waiting() and estate.routes[0].passed == 0
  }

  expect alone.hillside.fields.size > 10
}

test "wherever the water runs out, no change that brings none moves a waiting stake" (seed: u32) {
  set_time_limit(5m)
  var rng = random.new(seed)
  var estate = with_spring(1 + rng.below(20), 5000 + rng.below(15_000))
  if rng.below(2) == 0 { spend(edit estate) }
  lead(edit estate, vec2(F32(rng.below(200) - 100), 160))
  spend(edit estate, start: 100)
  (stakes, spare) = (estate.stakes_ahead(), estate.spare(0))
  match rng.below(3) {
    0 => _ = estate.add_spring(vec2(30, 200))
    1 => estate.reshape(Brush.lower.stroke(estate.hillside.ground, vec2(30, 220), 0.1))
    else => estate.set_flow(estate.flow - rng.below(spare / 4 + 1))
  }

  var builders = Builders()
  for tick in 0..60 {
    builders.carry_on(edit estate, 1000 + F32(tick) / 10)
    expect estate.routes[0].is_waiting() and estate.stakes_ahead() == stakes
  }
}

test "a spring in a pit gives up its stakes, and is blocked until it's led again" {
  var ground = List<Height>.filled(cell_count, 70_000)
  for cell in places.cells_within(12, vec2(40, 40)) { ground[cell] = 60_000 - row_of(cell) * 300 }
  var estate = Estate(ground, 500_000), builders = Builders()
  expect estate.add_spring(vec2(40, 34))
  spend(edit estate)
  expect 490_000 < estate.spare(0) < 500_000 and estate.blocked_routes() == 0

  spring = estate.hillside.springs[0]
  for k in 1..=12 {
    estate.lead(spring, vec2(40, 40 + F32(k) * 15))
    builders.carry_on(edit estate, 1000 + F32(k))
    expect estate.stakes_ahead().is_empty() and estate.blocked_routes() == 1
  }

  estate.clear_route(spring)
  expect estate.blocked_routes() == 0
}

test "one spring's waiting stakes don't hold up another's, when that one gains a little water" {
  var estate = with_waiting_stakes(2, 40_000), builders = Builders()
  expect estate.add_spring(vec2(80, 150))
  spend(edit estate, start: 1000)
  estate.lead(estate.hillside.springs[1], vec2(200, 240))

  // Only the second spring loses a field.
  hillside = copy estate.hillside
  field = hillside.water.shares.find_last_where(share => 1000 < share.need < 5000)
    else panic("there's one")
  cell = hillside.fields[field].inlet.to
  estate.reshape([(cell, hillside.ground[cell])])
  spare = estate.spare(1)
  expect 1000 < spare < 8000 and estate.routes.all(route => route.is_waiting())
  for tick in 0..5 { builders.carry_on(edit estate, 2000 + F32(tick) / 10) }
  expect estate.spare(1) < spare and estate.routes[0].is_waiting()
}
