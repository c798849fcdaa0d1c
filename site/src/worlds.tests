// Worlds that several files of tests begin with.
import shading { Vec2, vec2 }
import ./land/brush { Brush }
import ./land/places { cell_near }
import ./tabs { pixel_on, window }
import ./world { World }

pub fn uv_of(world: World, place: Vec2) -> Vec2 { pixel_on(world, cell_near(place)) / window }

// Whether two worlds have the same hillside, down to each cell's surface and each field's water.
pub fn are_alike(a: World, b: World) -> Bool {
  a.seed == b.seed and a.estate.hillside == b.estate.hillside and a.estate.routes == b.estate.routes
}

// Six springs at the greatest flow, two of them led, on a mountain that's been brushed all over.
pub fn crowded(seconds: F64) -> World {
  var world = World()
  world.obey(:new_mountain)
  world.obey(:set_flow(800_000))
  for k in 0..10 * 7 {
    world.obey(:aim_brush(uv_of(world, vec2(F32(k % 10) * 40 + 12, F32(k / 10) * 38 + 14))))
    world.obey(:press_brush(Brush.all[k % 3]))
    world.pass_time(0.2)
    world.obey(:lift_brush)
  }

  for k in 1..=6 {
    world.obey(:lead_from(uv_of(world, vec2(F32(k) * 55, 110))))
    if k <= 2 { world.obey(:lead_to(vec2(-0.2, 0.9))) }
  }

  world.pass_time(seconds)
  world
}
