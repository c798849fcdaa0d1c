// Finding the contours, and staking out plots between them.
import shading { Vec2, floor, noise, sin }
import ../rules/grid { Cell, Height }
import ../rules/hillside { Hillside }
import ../rules/terrace
import ../rules/walls
import ./mountain { is_under_cloud }
import ./places { cells_within, center_of, meters }

// The average drop from one contour to the next, in meters.
const rise: F32 = 1.4

// Ground that climbs more than this from one cell to the next, in millimeters, is left wild.
const steepest = 720

// In square meters.
pub const smallest_field = 9
pub const largest_field = 800

// The shortest and the longest field reach this many meters each way from their inlets.
pub const shortest_radius: F32 = 8
pub const longest_radius: F32 = 46

// How far a spring may be from the place that was marked for it, in meters.
const spring_search: F32 = 16

// How many contours up a cell is. The whole part is its tier, and a field keeps to one tier, so
// steep ground gives thin fields and gentle ground broad ones. Each contour strays a little from
// the true level, in its own way, so that fields swell and pinch as if they were laid out by eye.
fn contour(cell: Cell, height: Height) -> F32 {
  exact = meters(height) / rise
  exact + sin(exact * 1.9 + noise(center_of(cell) / 34) * 9) * 0.17
}

pub type Survey { pub readonly contours: List<F32> }

pub fn Survey.new(ground: [Height]) -> Survey {
  Survey { contours: List.filled_by(ground.size, cell => contour(cell, ground[cell])) }
}

pub fn Survey.measure(edit self, cell: Cell, height: Height) {
  @contours[cell] = contour(cell, height)
}

pub fn Survey.tier(self, cell: Cell) -> F32 { floor(@contours[cell]) }

// The free ground in the same tier as `start` that can be reached from it without going farther
// than `radius`. The cells are in rising order.
pub fn Survey.stake_out(self, hillside: Hillside, start: Cell, radius: F32) -> List<Cell> {
  var plot = List<Cell>(), seen = Set.of([start]), waiting: List<Cell> = [start]
  while waiting.pop() is some(cell) {
    is_near = (center_of(cell) - center_of(start)).length() <= radius
    if not is_near or @tier(cell) != @tier(start) or not is_workable(hillside, cell) { continue }
    plot.push(cell)
    for other in grid.around(cell) {
      if not seen.has(other) {
        seen.add(other)
        waiting.push(other)
      }
    }
  }

  plot.sorted()
}

fn is_workable(hillside: Hillside, cell: Cell) -> Bool {
  hillside.is_free(cell)
    and grid.around(cell)
      .all(other => (hillside.ground[other] - hillside.ground[cell]).abs() <= steepest)
}

// The nearest cell to a place where a spring could water a field right below it. There's none in
// the middle of a cliff, a plain or other fields, or under the cloud, where it couldn't be seen.
pub fn Survey.spring_site(self, hillside: Hillside, place: Vec2) -> Cell? {
  nearby = cells_within(spring_search, place).sorted_by(cell => (center_of(cell) - place).length())
  nearby.first_where(cell => hillside.is_free(cell) and @suits_spring(hillside, cell))
}

pub fn Survey.suits_spring(self, hillside: Hillside, cell: Cell) -> Bool {
  not is_under_cloud(cell, hillside.ground)
    and grid.around(cell).any(below => @could_water(hillside, cell, below))
}

// The contours stray, so on gentle ground a plot in a lower tier may still be above the spring.
fn Survey.could_water(self, hillside: Hillside, spring: Cell, start: Cell) -> Bool {
  if @tier(start) >= @tier(spring) { return false }
  cells = @stake_out(hillside, start, shortest_radius)
  if cells.size < 24 { return false }
  level = terrace.balanced_level(cells, hillside.ground)
  level < hillside.ground[spring]
    and cells.all(cell => walls.can_hold(level, cell, hillside.ground))
}
