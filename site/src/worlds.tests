// Worlds that several files of tests begin with, and what they do to them.
import random
import shading { Vec2, vec2 }
import ./land/brush { Brush }
import ./land/places { cell_near, cells_within }
import ./land/route { Route }
import ./land/work { Circle, FieldRecord, Work }
import ./rules/grid
import ./rules/hillside { Spillway }
import ./tabs { pixel_on, window }
import ./world { Command, World }

pub fn uv_of(world: World, place: Vec2) -> Vec2 { pixel_on(world, cell_near(place)) / window }

pub fn spring_uv(world: World, spring: Size) -> Vec2 {
  pixel_on(world, world.estate.hillside.springs[spring]) / window
}

// The commands that put a brush down, for a world or a session.
pub fn brush_down(brush: Brush, uv: Vec2, spares_fields: Bool = false) -> List<Command> {
  [:aim_brush(uv), :press_brush(brush, spares_fields)]
}

// Holds a brush for a time, and lifts it, which mustn't take a field.
pub fn stroke(
  edit world: World,
  brush: Brush,
  uv: Vec2,
  seconds: F64,
  spares_fields: Bool = false,
) {
  for command in brush_down(brush, uv, spares_fields: spares_fields) { world.obey(command) }
  world.pass_time(seconds)
  held = copy world.estate.hillside.fields
  world.obey(:lift_brush)
  expect world.estate.hillside.fields == held
}

// Drags the Spring tool in a straight line from one place to another, in some equal moves.
pub fn lead(edit world: World, from: Vec2, to: Vec2, moves: Int) {
  world.obey(:lead_from(uv_of(world, from)))
  for k in 1..=moves {
    world.obey(:lead_to(uv_of(world, from.mix(to, F32(k) / F32(moves)))))
  }
}

// Whether two worlds have the same hillside, down to each cell's surface and each field's water.
pub fn are_alike(a: World, b: World) -> Bool {
  a.seed == b.seed and a.estate.hillside == b.estate.hillside and a.estate.routes == b.estate.routes
}

// Six springs at the greatest flow, two of them led, on a mountain that's been brushed all over.
pub fn crowded(seconds: F64) -> World {
  var world = World()
  world.obey(:new_mountain)
  world.obey(:set_flow(800_000))
  for k in 0..10 * 7 {
    uv = uv_of(world, vec2(F32(k % 10) * 40 + 12, F32(k / 10) * 38 + 14))
    stroke(edit world, Brush.all[k % 3], uv, 0.2)
  }

  for k in 1..=6 {
    world.obey(:lead_from(uv_of(world, vec2(F32(k) * 55, 110))))
    if k <= 2 { world.obey(:lead_to(vec2(-0.2, 0.9))) }
  }

  world.pass_time(seconds)
  world
}

// The same world with sheer rocks and pits on the wild ground beside its fields, from one cell wide
// to 16 m, and of any height or depth.
pub fn with_rocks(world: World, seed: Int) -> World {
  var rng = random.new(seed), estate = copy world.estate
  for _ in 0..300 {
    place = vec2(F32(rng.below(grid.columns)), F32(60 + rng.below(155))) + 0.5
    height: grid.Height = min(rng.below(140_000), grid.max_height)
    if estate.hillside.owners[cell_near(place - vec2(0, 12))] is none { continue }
    estate.reshape_wild(cells_within(F32(1 + rng.below(8)), place).map(cell => (cell, height)))
  }

  World.of(estate.work(world.seed))
}

// The most fields that a map can hold, each 3 m square and a millimeter below the one that feeds
// it. Two of the squares have a spring instead, since one hasn't the water for them all.
pub fn largest_work() -> Work {
  (across, down) = (grid.columns / 3, grid.rows / 3)
  var work = Work {
    seed: 1,
    flow: 800_000,
    ground: List.filled_by(
      grid.cell_count,
      cell => 42_800 - grid.column_of(cell) / 3 - grid.row_of(cell) / 3,
    ),
    springs: [],
    routes: [Route(), Route()],
    fields: [],
    circles: [],
    sites: [],
  }

  for k in 0..across * down {
    corner = k / across * 3 * grid.columns + k % across * 3
    if k is 0 or k == across * 42 {
      work.springs.push(corner + 2 * grid.columns + 2)
      continue
    }

    (to, step) = if k % across == 0 {
      (corner + 2, grid.columns)
    } else {
      (corner + 2 * grid.columns, 1)
    }

    work.fields.push(FieldRecord {
      cells: List.filled_by(9, n => corner + n / 3 * grid.columns + n % 3),
      level: work.ground[corner],
      inlet: Spillway { from: to - step, to },
      spring: work.springs.size - 1,
    })

    work.circles.push(Circle { center: places.center_of(to), radius: 8 })
  }

  work
}
