// Finding what's drawn at a spot in the picture.
import shading { Vec2, vec2 }
import ./land/places { cell_near, cells_within, center_of, meters }
import ./picture/camera { project }
import ./rules/grid { Cell }
import ./rules/hillside { Hillside }

// The nearest place on the land that's drawn there. There's none in the sky.
pub fn place_under(spot: Vec2, hillside: Hillside) -> Vec2? {
  for quarter in reverse 0..grid.rows * 4 {
    place = vec2(spot.x, F32(quarter) / 4)
    if project(place, meters(hillside.surface[cell_near(place)])).y <= spot.y { return place }
  }

  none
}

// A finger is broad and some fields are thin, so a near miss counts.
pub fn field_cell_under(spot: Vec2, hillside: Hillside) -> Cell? {
  place = try place_under(spot, hillside)
  cells_within(2.5, place)
    .filter(cell => hillside.owners[cell] is not none)
    .min_by(cell => (center_of(cell) - place).length())
}

// This counts the spring's banner as well as its pool.
pub fn spring_under(spot: Vec2, hillside: Hillside) -> Cell? {
  hillside.springs.first_where(
    cell => (project(center_of(cell), meters(hillside.ground[cell]) + 3) - spot).length() < 7
  )
}
