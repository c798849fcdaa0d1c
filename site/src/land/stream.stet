// The way that water takes from a spring to a field.
import ../rules/grid { Cell }
import ../rules/hillside { Hillside }
import ./places { center_of }

// The cells that the water crosses, from the spring to the field's inlet.
pub fn course(hillside: Hillside, field: Size) -> List<Cell> {
  inlets = hillside.water.chain(field).map(link => hillside.fields[link].inlet)
  var cells: List<Cell> = [inlets[0].from]
  for k in 1..inlets.size {
    cells.append(way_across(hillside, inlets[k - 1].to, inlets[k].from))
  }

  cells.push(hillside.fields[field].inlet.to)
  cells
}

// A shortest way between two cells of a field that stays inside it, and is as straight as it can
// be.
fn way_across(hillside: Hillside, start: Cell, end: Cell) -> List<Cell> {
  steps = steps_to(end, hillside)
  var way: List<Cell> = [start], cell = start
  while cell != end {
    nearer =
      grid.around(cell).filter(other => steps.get(other) is some(count) and count < steps[cell])
    cell = nearer.min_by(other => (center_of(other) - center_of(end)).length())
      else panic("a field is in one piece")
    way.push(cell)
  }

  way
}

// How many steps it is to a cell from each other cell of its field.
fn steps_to(end: Cell, hillside: Hillside) -> Map<Cell, Int> {
  var steps = Map<Cell, Int>(), waiting = Deque<Cell>()
  steps[end] = 0
  waiting.push_back(end)
  while waiting.pop_front() is some(cell) {
    for other in grid.around(cell) {
      if hillside.owners[other] == hillside.owners[end] and not steps.has(other) {
        steps[other] = steps[cell] + 1
        waiting.push_back(other)
      }
    }
  }

  steps
}
