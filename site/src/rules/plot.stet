// What it means for some cells to be in one piece, and a test of that.
import ./grid { Cell, are_neighbors }

// Whether `part` can be parted from the rest of the cells without cutting between two neighbors.
pub spec fn comes_away(part: [Cell], cells: [Cell]) -> Bool {
  every a in cells {
    every b in cells {
      if part.has(a) and are_neighbors(a, b) { part.has(b) }
    }
  }
}

// Cells are in one piece if any part that comes away has all of them or none.
pub spec fn is_one_piece(cells: [Cell]) -> Bool {
  every part: List<Cell> {
    if comes_away(part, cells) {
      every cell in cells { part.has(cell) == part.has(cells[0]) }
    }
  }
}

// Floods the cells from the first, and sees whether any stays dry.
pub fn floods_whole(cells: [Cell]) -> Bool {
  claim result == is_one_piece(cells)

  first = cells.first() else return true
  var dry = Set.of(cells), waiting: List<Cell> = [first]
  dry.swap_remove(first)
  while waiting.pop() is some(cell) {
    invariant not dry.has(first) and every other in dry { cells.has(other) }
    invariant every wet in waiting { cells.has(wet) and not dry.has(wet) }
    invariant every wet in cells {
      dry.has(wet) or waiting.has(wet) or every other in dry { not are_neighbors(wet, other) }
    }

    invariant every part: List<Cell> {
      if comes_away(part, cells) {
        every wet in cells { dry.has(wet) or part.has(wet) == part.has(first) }
      }
    }

    spread_from(cell, edit dry, edit waiting)
  }

  prove comes_away(dry.keys(), cells)
  dry.is_empty()
}

// Wets the dry neighbors of a cell, which then wait their turn.
fn spread_from(cell: Cell, edit dry: Set<Cell>, edit waiting: List<Cell>) {
  claim every other: Cell {
    dry.has(other) == ((old dry).has(other) and not grid.around(cell).has(other))
  }

  claim every other: Cell {
    waiting.has(other)
      == ((old waiting).has(other) or ((old dry).has(other) and not dry.has(other)))
  }

  for other in grid.around(cell) {
    if dry.swap_remove(other) { waiting.push(other) }
  }
}
