// Finding what's drawn at a spot in the picture.
import shading { Vec2, vec2 }
import ./land/places { cell_near, cells_within, center_of, meters }
import ./picture/camera { height_for, project }
import ./picture/relief
import ./picture/springs
import ./rules/grid { Cell }
import ./rules/hillside { Hillside }

// The nearest place on the land whose cell stands there. There's none in the sky.
pub fn place_under(spot: Vec2, hillside: Hillside) -> Vec2? {
  nearest_to_cover(spot, place => meters(hillside.surface[cell_near(place)]))
}

fn nearest_to_cover(spot: Vec2, height_at: fn(Vec2) -> F32) -> Vec2? {
  for quarter in reverse 0..grid.rows * 4 {
    place = vec2(spot.x, F32(quarter) / 4)
    if project(place, height_at(place)).y <= spot.y { return place }
  }

  none
}

// A finger is broad and some fields are thin, so a near miss counts. So does one that just catches
// the outline of a rock in front.
pub fn field_cell_under(spot: Vec2, hillside: Hillside) -> Cell? {
  if field_cell_within(2.5, spot, hillside) is some(cell) { return cell }
  [vec2(0, -0.5), vec2(-0.5, 0), vec2(0.5, 0)]
    .filter_map(shift => field_cell_within(1, spot + shift, hillside))
    .first()
}

// It goes by the land as it's drawn, since fields show past a rock's rounded corners. A spot that's
// far up a rock's face isn't near the field at its foot.
fn field_cell_within(reach: F32, spot: Vec2, hillside: Hillside) -> Cell? {
  place = try nearest_to_cover(spot, passed => relief.surface_at(passed, hillside))
  cells_within(reach, place)
    .filter(cell => hillside.owners[cell] is not none)
    .filter(cell => height_for(spot, place.y) - meters(hillside.surface[cell]) < 5)
    .min_by(cell => (center_of(cell) - place).length())
}

// In meters.
const fingers_width: F32 = 6

// The nearest spring, if one is within a finger's width.
pub fn spring_under(spot: Vec2, hillside: Hillside) -> Cell? {
  hillside.springs
    .filter(spring => springs.miss(spot, spring, hillside) < fingers_width)
    .min_by(spring => springs.miss(spot, spring, hillside))
}
