// How high a wall may be, and a test for a new floor that doesn't depend on the other fields.
import ./grid { Cell, Height }

// In millimeters.
pub const wall_limit = 3000

// A floor stays within half the limit of the original ground under it and beside it. Two floors
// that meet are then both that close to the same ground, so the wall between them is within the
// limit, whichever of them is built or cleared first.
const reach = wall_limit / 2

// A floor may be a millimeter above its level, so there's a millimeter less room on that side.
pub fn is_in_reach(level: Height, ground: Height) -> Bool { -reach <= level - ground < reach }

pub fn can_hold(level: Height, cell: Cell, ground: [Height]) -> Bool {
  require ground.size == grid.cell_count

  // The floor is within a meter and a half of the ground under it and beside it.
  claim result == every other: Cell {
    if other == cell or grid.are_neighbors(cell, other) { -1500 <= level - ground[other] < 1500 }
  }

  is_in_reach(level, ground[cell])
    and grid.around(cell).all(other => is_in_reach(level, ground[other]))
}

expect is_in_reach(1000, 2500) and not is_in_reach(1000, 2501)
expect is_in_reach(2499, 1000) and not is_in_reach(2500, 1000)
