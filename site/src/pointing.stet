// Finding what's at a spot in the picture.
//
// The land has two heights, which differ at the edge of a rock or a pit. The tools that change it
// go by the cells' own, since it's cells that they change. Touch goes by the rounded land that's
// drawn, since it has to find a field that shows past a rock's corner.
import shading { Vec2, vec2 }
import ./land/places { cell_near, cells_within, center_of, meters }
import ./picture/camera { height_for, project }
import ./picture/relief
import ./picture/springs
import ./rules/grid { Cell }
import ./rules/hillside { Hillside }

// Where a brush, a new spring or a stake goes: the nearest place whose cell stands at the spot.
// There's none in the sky.
pub fn place_under(spot: Vec2, hillside: Hillside) -> Vec2? {
  nearest_to_cover(spot, place => meters(hillside.surface[cell_near(place)]))
}

fn nearest_to_cover(spot: Vec2, height_at: fn(Vec2) -> F32) -> Vec2? {
  for quarter in reverse 0..grid.rows * 4 {
    place = vec2(spot.x, F32(quarter) / 4)
    if project(place, height_at(place)).y <= spot.y { return place }
  }

  none
}

// ## Fields

// A look for a field within `reach` meters of the land that's drawn at a spot moved by `shift`.
data Probe { shift: Vec2, reach: F32 }

// A finger is broad and some fields are thin, so the first counts a near miss. The others look just
// above and to each side, for a tap that has caught the outline of a rock in front.
const probes = [
  Probe { shift: vec2(0, 0), reach: 2.5 },
  Probe { shift: vec2(0, -0.5), reach: 1 },
  Probe { shift: vec2(-0.5, 0), reach: 1 },
  Probe { shift: vec2(0.5, 0), reach: 1 },
]

// A spot that's this many meters up a rock's face isn't near the field at its foot.
const too_far_up: F32 = 5

pub fn field_cell_under(spot: Vec2, hillside: Hillside) -> Cell? {
  for probe in probes {
    if field_cell_within(probe.reach, spot + probe.shift, hillside) is some(cell) { return cell }
  }

  none
}

fn field_cell_within(reach: F32, spot: Vec2, hillside: Hillside) -> Cell? {
  place = try nearest_to_cover(spot, passed => relief.surface_at(passed, hillside))
  cells_within(reach, place)
    .filter(cell => hillside.owners[cell] is not none)
    .filter(cell => height_for(spot, place.y) - meters(hillside.surface[cell]) < too_far_up)
    .min_by(cell => (center_of(cell) - place).length())
}

// ## Springs

// In meters.
const fingers_width: F32 = 6

// The nearest spring, if one is within a finger's width.
pub fn spring_under(spot: Vec2, hillside: Hillside) -> Cell? {
  hillside.springs
    .filter(spring => springs.miss(spot, spring, hillside) < fingers_width)
    .min_by(spring => springs.miss(spot, spring, hillside))
}
