// The rules count in cells and millimeters, and everything else measures in meters. A place is a
// point on the map, in meters from its back left corner.
import shading { Vec2, floor, vec2 }
import ../rules/grid { Cell, Height }

pub const map_size = vec2(F32(grid.columns), F32(grid.rows))

pub fn center_of(cell: Cell) -> Vec2 {
  vec2(F32(grid.column_of(cell)), F32(grid.row_of(cell))) + 0.5
}

// A place that's off the map gets the nearest cell on its edge.
pub fn cell_near(place: Vec2) -> Cell {
  floor(place.y).to_int_clamped(0, grid.rows - 1) * grid.columns
    + floor(place.x).to_int_clamped(0, grid.columns - 1)
}

pub fn meters(height: Height) -> F32 { F32(height) / 1000 }

pub fn height_of(length: F32) -> Height {
  (length * 1000).round().to_int_clamped(0, grid.max_height)
}

// How many meters the ground climbs for each meter to the right, and each toward the viewer.
pub fn slope_at(cell: Cell, ground: [Height]) -> Vec2 {
  [left, right, behind, before] = grid.around(cell)
  vec2(F32(ground[right] - ground[left]), F32(ground[before] - ground[behind])) / 2000
}

// Every cell whose center is closer to a place than `radius`.
pub fn cells_within(radius: F32, place: Vec2) -> List<Cell> {
  (first, last) = (cell_near(place - radius), cell_near(place + radius))
  var cells = List<Cell>()
  for row in grid.row_of(first)..=grid.row_of(last) {
    for column in grid.column_of(first)..=grid.column_of(last) {
      cell = row * grid.columns + column
      if (center_of(cell) - place).length() < radius { cells.push(cell) }
    }
  }

  cells
}

expect cell_near(center_of(1000)) == 1000
expect cell_near(vec2(-5, 900)) == grid.cell_count - grid.columns
expect cells_within(1.2, vec2(0.5, 0.5)) == [0, 1, grid.columns]
