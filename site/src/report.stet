// The figures that the page shows. Earth is in liters, water in liters a day, areas in square
// meters and heights in millimeters.
import ./rules/grid { Cell, Height, are_neighbors }
import ./rules/hillside { Hillside, thirst }
import ./rules/walls { wall_limit }
import ./rules/waterworks { drawn_from }

pub data Totals {
  springs: Size = 0,
  fields: Size = 0,
  area: Int = 0,
  flow: Int = 0,
  spare: Int = 0,
}

pub fn Totals.of(hillside: Hillside) -> Totals {
  claim result.springs == hillside.springs.size and result.fields == hillside.fields.size
  claim result.area == hillside.owners.count(owner => owner is not none)
  claim every flow: Size {
    if hillside.flows_at(flow) { result.flow == flow * result.springs }
  }

  // The spare water is whatever that land doesn't drink.
  claim 0 <= result.spare == result.flow - result.area * thirst

  Totals {
    springs: hillside.springs.size,
    fields: hillside.fields.size,
    area: hillside.fields.sum(field => field.terrace.area()),
    flow: hillside.water.supplies.sum(supply => supply.flow),
    spare: hillside.water.supplies.sum(supply => supply.spare),
  }
}

// It's rounded down, so as not to promise water that isn't there.
pub fn Totals.percent_spare(self) -> Int {
  claim if @flow > 0 and @spare >= 0 { result * @flow <= @spare * 100 < (result + 1) * @flow }
  claim if @flow == 0 { result == 0 }

  if @flow == 0 { 0 } else { @spare * 100 / @flow }
}

// `number` counts from 1 for the oldest field, and `fields_above` are those in its chain.
pub data FieldReport {
  number: Int,
  fields_above: Int,
  area: Int,
  level: Height,
  cut: Int,
  fill: Int,
  highest_wall: Int,
  drinks: Int,
  passes_on: Int,
}

spec fn step_between(a: Cell, b: Cell, hillside: Hillside) -> Int {
  (hillside.surface[a] - hillside.surface[b]).abs()
}

// Whether some side of these cells has a wall of this height, and none has a higher one.
spec fn is_highest_wall(height: Int, cells: [Cell], hillside: Hillside) -> Bool {
  (height == 0 or any cell in cells {
    any other: Cell {
      are_neighbors(cell, other) and step_between(cell, other, hillside) == height
    }
  })
    and every cell in cells {
      every other: Cell {
        if are_neighbors(cell, other) { step_between(cell, other, hillside) <= height }
      }
    }
}

pub fn FieldReport.of(hillside: Hillside, field: Size) -> FieldReport {
  require field < hillside.fields.size
  spec cells = hillside.fields[field].terrace.cells()
  claim result.number == field + 1 and result.area == cells.size
  claim result.fields_above == hillside.water.chain(field).size - 1
  claim every cell in cells { result.level <= hillside.surface[cell] <= result.level + 1 }
  claim result.cut == cells.sum(cell => max(hillside.ground[cell] - hillside.surface[cell], 0))
  claim result.fill == result.cut
  claim result.drinks == result.area * thirst
  claim result.passes_on == drawn_from(:field(field), hillside.water.shares)
  claim is_highest_wall(result.highest_wall, cells, hillside) and result.highest_wall <= wall_limit

  (terrace, share) = (hillside.fields[field].terrace, hillside.water.shares[field])
  FieldReport {
    number: field + 1,
    fields_above: hillside.water.chain(field).size - 1,
    area: terrace.area(),
    level: terrace.level,
    cut: terrace.patches.sum(patch => patch.cut()),
    fill: terrace.patches.sum(patch => patch.fill()),
    highest_wall: highest_wall(terrace.cells(), hillside),
    drinks: share.need,
    passes_on: share.inflow - share.need,
  }
}

fn highest_wall(cells: [Cell], hillside: Hillside) -> Int {
  claim is_highest_wall(result, cells, hillside)

  var highest = 0
  for cell in cells { highest = max(highest, wall_at(cell, hillside)) }

  highest
}

fn wall_at(cell: Cell, hillside: Hillside) -> Int {
  claim is_highest_wall(result, [cell], hillside)

  walls = grid.around(cell).map(other => (hillside.surface[cell] - hillside.surface[other]).abs())
  walls.max() else panic("a cell has four sides")
}
