// The way that water takes from a spring to a field.
import ../rules/grid { Cell, are_neighbors }
import ../rules/hillside { Hillside }
import ../rules/plot { comes_away }
import ./places { center_of }

spec fn is_unbroken(cells: [Cell]) -> Bool {
  every k in 1..cells.size { are_neighbors(cells[k - 1], cells[k]) }
}

// The cells that the water crosses, from the spring to the field's inlet.
pub fn course(hillside: Hillside, field: Size) -> List<Cell> {
  require field < hillside.fields.size
  claim never panics
  claim result.first() == hillside.springs[hillside.water.shares[field].spring]
  claim result.last() == hillside.fields[field].inlet.to

  // It never jumps, and never crosses wild ground.
  claim is_unbroken(result)
  claim every k in 1..result.size { hillside.owners[result[k]] is not none }

  inlets = hillside.water.chain(field).map(link => hillside.fields[link].inlet)
  var cells: List<Cell> = [inlets[0].from]
  for k in 1..inlets.size {
    invariant cells.first() == inlets[0].from and cells.last() == inlets[k - 1].from
    invariant is_unbroken(cells)

    cells.append(way_across(hillside, inlets[k - 1].to, inlets[k].from))
  }

  cells.push(hillside.fields[field].inlet.to)
  cells
}

// A shortest way between two cells of a field that stays inside it, and is as straight as it can
// be.
fn way_across(hillside: Hillside, start: Cell, end: Cell) -> List<Cell> {
  proved require hillside.owners[end] is not none and hillside.owners[start] == hillside.owners[end]
  claim never panics
  claim result.first() == start and result.last() == end and is_unbroken(result)
  claim every cell in result { hillside.owners[cell] == hillside.owners[end] }

  steps = steps_to(end, hillside)
  var way: List<Cell> = [start], cell = start
  while cell != end {
    invariant steps.has(cell) and way.first() == start and way.last() == cell and is_unbroken(way)
    invariant every crossed in way { steps.has(crossed) }

    nearer =
      grid.around(cell).filter(other => steps.get(other) is some(count) and count < steps[cell])
    cell = nearer.min_by(other => (center_of(other) - center_of(end)).length())
      else panic("a field is in one piece")
    way.push(cell)
  }

  way
}

// Whether each cell but the end has a neighbor that's fewer steps away.
spec fn leads_to(end: Cell, steps: Map<Cell, Int>) -> Bool {
  every cell, count in steps {
    cell == end or any other in grid.around(cell) { steps.has(other) and steps[other] < count }
  }
}

// How many steps it is to a cell from each other cell of its field.
fn steps_to(end: Cell, hillside: Hillside) -> Map<Cell, Int> {
  proved require hillside.owners[end] is not none
  claim never panics
  claim every cell: Cell {
    result.has(cell) == (hillside.owners[cell] == hillside.owners[end])
  }

  claim leads_to(end, result)

  var steps = Map<Cell, Int>(), waiting = Deque<Cell>()
  steps[end] = 0
  waiting.push_back(end)
  while waiting.pop_front() is some(cell) {
    invariant steps.has(end) and leads_to(end, steps)
    invariant every seen, count in steps {
      hillside.owners[seen] == hillside.owners[end] and count < steps.size
    }

    invariant every next in waiting { steps.has(next) }
    invariant every seen, _ in steps {
      waiting.items().has(seen) or is_surrounded(seen, steps, hillside)
    }

    step_from(cell, hillside, edit steps, edit waiting)
  }

  proof fills_its_field(end, steps, hillside)
  steps
}

// Whether every neighbor in the same field has been counted.
spec fn is_surrounded(cell: Cell, steps: Map<Cell, Int>, hillside: Hillside) -> Bool {
  every other: Cell {
    if are_neighbors(cell, other) and hillside.owners[other] == hillside.owners[cell] {
      steps.has(other)
    }
  }
}

// Counts the neighbors in a cell's field that are new, which then wait their turn.
fn step_from(
  cell: Cell,
  hillside: Hillside,
  edit steps: Map<Cell, Int>,
  edit waiting: Deque<Cell>,
) {
  proved require steps.has(cell) and every _, count in steps { count < steps.size }
  claim never panics
  claim is_surrounded(cell, steps, hillside) and every _, count in steps { count < steps.size }
  claim every seen, count in old steps { steps.get(seen) == count }
  claim every seen, count in steps {
    (old steps).has(seen)
      or (are_neighbors(cell, seen)
        and hillside.owners[seen] == hillside.owners[cell]
        and count == steps[cell] + 1)
  }

  claim every other: Cell {
    waiting.items().has(other)
      == ((old waiting).items().has(other) or (steps.has(other) and not (old steps).has(other)))
  }

  for k, other in grid.around(cell) {
    invariant every _, count in steps { count < steps.size }
    invariant every done in grid.around(cell)[..k] {
      hillside.owners[done] != hillside.owners[cell] or steps.has(done)
    }

    if hillside.owners[other] == hillside.owners[cell] and not steps.has(other) {
      steps[other] = steps[cell] + 1
      waiting.push_back(other)
    }
  }
}

// A field is in one piece, so a search that has nowhere left to go has been all over it.
proof fn fills_its_field(end: Cell, steps: Map<Cell, Int>, hillside: Hillside) {
  require steps.has(end) and hillside.owners[end] is not none
  require every seen, _ in steps { is_surrounded(seen, steps, hillside) }
  claim every cell: Cell {
    if hillside.owners[cell] == hillside.owners[end] { steps.has(cell) }
  }

  if hillside.owners[end] is some(field) {
    cells = hillside.fields[field].terrace.cells()
    prove every cell: Cell { cells.has(cell) == (hillside.owners[cell] == field) }
    part = steps.keys()
    prove every cell: Cell { part.has(cell) == steps.has(cell) }
    prove comes_away(part, cells)
    prove cells.has(end) and part.has(cells[0])
  }
}
