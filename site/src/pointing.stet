// Finding what's drawn at a spot in the picture.
import shading { Vec2, vec2 }
import ./land/places { cell_near, cells_within, center_of, meters }
import ./picture/camera { project }
import ./picture/springs
import ./rules/grid { Cell }
import ./rules/hillside { Hillside }

// The nearest place on the land that's drawn there. There's none in the sky.
pub fn place_under(spot: Vec2, hillside: Hillside) -> Vec2? {
  for quarter in reverse 0..grid.rows * 4 {
    place = vec2(spot.x, F32(quarter) / 4)
    if project(place, meters(hillside.surface[cell_near(place)])).y <= spot.y { return place }
  }

  none
}

// A finger is broad and some fields are thin, so a near miss counts.
pub fn field_cell_under(spot: Vec2, hillside: Hillside) -> Cell? {
  place = try place_under(spot, hillside)
  cells_within(2.5, place)
    .filter(cell => hillside.owners[cell] is not none)
    .min_by(cell => (center_of(cell) - place).length())
}

// The nearest spring, if one is within a finger's width.
pub fn spring_under(spot: Vec2, hillside: Hillside) -> Cell? {
  hillside.springs
    .filter(spring => miss(spot, spring, hillside) < 6)
    .min_by(spring => miss(spot, spring, hillside))
}

// How far a spot is from a spring's pool, or from its banner, which is a smaller target.
fn miss(spot: Vec2, spring: Cell, hillside: Hillside) -> F32 {
  from_foot = spot - springs.spot_of(spring, hillside)
  min((from_foot - vec2(0, -1.4)).length(), (from_foot - vec2(0, -9.2)).length() + 3)
}
