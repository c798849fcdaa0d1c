// The map is a grid of cells, each a meter square. Rows run from the back of the mountain toward
// the viewer.

pub const columns = 384
pub const rows = 256
pub const cell_count = columns * rows

pub type Cell = Int where 0 <= it < cell_count

// Heights are whole millimeters, so one unit of height on one cell is a liter of earth.
pub const max_height = 120_000
pub type Height = Int where 0 <= it <= max_height

pub fn column_of(cell: Cell) -> Int { cell % columns }

pub fn row_of(cell: Cell) -> Int { cell / columns }

pub fn cell_at(column: Int, row: Int) -> Cell? {
  if 0 <= column < columns and 0 <= row < rows { row * columns + column } else { none }
}

// Whether two cells share a side.
pub fn are_neighbors(a: Cell, b: Cell) -> Bool {
  claim result == ((column_of(a) - column_of(b)).abs() + (row_of(a) - row_of(b)).abs() == 1)

  (a - b).abs() == columns or ((a - b).abs() == 1 and row_of(a) == row_of(b))
}

// The cells on each side of this one. At the edge of the map, the cell stands in for the neighbor
// that it lacks.
pub fn around(cell: Cell) -> [Cell; 4] {
  claim every other in 0..cell_count {
    if are_neighbors(cell, other) { result.has(other) }
  }

  claim every other in result { other == cell or are_neighbors(cell, other) }

  [
    if column_of(cell) > 0 { cell - 1 } else { cell },
    if column_of(cell) < columns - 1 { cell + 1 } else { cell },
    if row_of(cell) > 0 { cell - columns } else { cell },
    if row_of(cell) < rows - 1 { cell + columns } else { cell },
  ]
}

expect around(0) == [0, 1, 0, columns]
expect around(columns + 1) == [columns, columns + 2, 1, 2 * columns + 1]
expect not are_neighbors(columns - 1, columns)
expect cell_at(columns, 0) is none
