// Finding the contours, and staking out plots between them.
import shading { floor, noise, sin }
import ../rules/grid { Cell, Height }
import ../rules/hillside { Hillside }
import ./places { center_of, meters }

// The average drop from one contour to the next, in meters.
const rise: F32 = 1.4

// Ground that climbs more than this from one cell to the next, in millimeters, is left wild.
const steepest = 720

// How many contours up a cell is. The whole part is its tier, and a field keeps to one tier, so
// steep ground gives thin fields and gentle ground broad ones. Each contour strays a little from
// the true level, in its own way, so that fields swell and pinch as if they were laid out by eye.
pub fn contour(cell: Cell, height: Height) -> F32 {
  exact = meters(height) / rise
  exact + sin(exact * 1.9 + noise(center_of(cell) / 34) * 9) * 0.17
}

pub type Survey { pub readonly contours: List<F32> }

pub fn Survey.new(ground: [Height]) -> Survey {
  Survey { contours: List.filled_by(ground.size, cell => contour(cell, ground[cell])) }
}

pub fn Survey.tier(self, cell: Cell) -> F32 { floor(@contours[cell]) }

// The free ground in the same tier as `start` that can be reached from it without going farther
// than `radius`. The cells are in rising order.
pub fn Survey.stake_out(self, hillside: Hillside, start: Cell, radius: F32) -> List<Cell> {
  var plot = List<Cell>(), seen = Set.of([start]), waiting: List<Cell> = [start]
  while waiting.pop() is some(cell) {
    is_near = (center_of(cell) - center_of(start)).length() <= radius
    if not is_near or @tier(cell) != @tier(start) or not is_workable(hillside, cell) { continue }
    plot.push(cell)
    for other in grid.around(cell) {
      if not seen.has(other) {
        seen.add(other)
        waiting.push(other)
      }
    }
  }

  plot.sorted()
}

fn is_workable(hillside: Hillside, cell: Cell) -> Bool {
  hillside.is_free(cell)
    and grid.around(cell)
      .all(other => (hillside.ground[other] - hillside.ground[cell]).abs() <= steepest)
}

// Follows the slope down from a cell to the last one in its tier. A spring there has lower ground
// right beside it. In a hollow, it's the bottom.
pub fn Survey.brink_below(self, start: Cell) -> Cell {
  var cell = start
  loop {
    lowest = grid.around(cell).min_by(other => @contours[other]) else panic("a cell has four sides")
    if @contours[lowest] >= @contours[cell] or @tier(lowest) < @tier(cell) { return cell }
    cell = lowest
  }
}
