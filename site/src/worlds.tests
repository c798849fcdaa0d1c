// Worlds that several files of tests begin with.
import shading { Vec2, vec2 }
import ./land/places { cell_near }
import ./tabs { pixel_on, window }
import ./world { World }

pub fn uv_of(world: World, place: Vec2) -> Vec2 { pixel_on(world, cell_near(place)) / window }

// Whether two worlds have the same hillside, down to each cell's surface and each field's water.
pub fn are_alike(a: World, b: World) -> Bool {
  a.seed == b.seed and a.estate.hillside == b.estate.hillside and a.estate.routes == b.estate.routes
}
