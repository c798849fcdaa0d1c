// How high the land is drawn, in meters. The plan blends each cell with the eight around it, so at
// the edge of a rock or a pit that's far from the cell's own height.
import shading { Vec2, abs, floor, vec2 }
import ../land/places { cell_near, meters }
import ../rules/grid { Height }
import ../rules/hillside { Hillside }

// A quadratic B-spline's value and slope.
pub fn spline(offset: F32) -> Vec2 {
  if abs(offset) < 0.5 { return vec2(0.75 - offset * offset, -2 * offset) }
  rest = 1.5 - abs(offset)
  vec2(rest * rest / 2, if offset > 0 { -rest } else { rest })
}

// Before any field is dug.
pub fn ground_at(place: Vec2, ground: [Height]) -> F32 {
  var height: F32 = 0
  for k in 0..9 {
    center = place.map(floor) + vec2(F32(k % 3 - 1), F32(k / 3 - 1)) + 0.5
    weight = spline(place.x - center.x).x * spline(place.y - center.y).x
    height += meters(ground[cell_near(center)]) * weight
  }

  height
}

// The coarser plan has two rows of pixels to a meter, and misses a sharp crest between them.
pub fn surface_at(place: Vec2, hillside: Hillside) -> F32 {
  cell = cell_near(place)
  if hillside.owners[cell] is not none { return meters(hillside.surface[cell]) }
  ground_at(vec2(place.x, floor(place.y * 2) / 2 + 0.25), hillside.ground)
}
