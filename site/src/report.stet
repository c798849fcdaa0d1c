// The figures that the page shows. Earth is in liters, water in liters a day, areas in square
// meters and heights in millimeters.
import ./rules/grid { Height }
import ./rules/hillside { Hillside }

pub data Totals {
  springs: Size = 0,
  fields: Size = 0,
  area: Int = 0,
  flow: Int = 0,
  spare: Int = 0,
}

pub fn Totals.of(hillside: Hillside) -> Totals {
  Totals {
    springs: hillside.springs.size,
    fields: hillside.fields.size,
    area: hillside.fields.sum(field => field.terrace.area()),
    flow: hillside.water.supplies.sum(supply => supply.flow),
    spare: hillside.water.supplies.sum(supply => supply.spare),
  }
}

// `number` counts from 1 for the oldest field, and `fields_above` are those in its chain.
pub data FieldReport {
  number: Int,
  fields_above: Int,
  area: Int,
  level: Height,
  cut: Int,
  fill: Int,
  highest_wall: Int,
  drinks: Int,
  passes_on: Int,
}

pub fn FieldReport.of(hillside: Hillside, field: Size) -> FieldReport {
  (terrace, share) = (hillside.fields[field].terrace, hillside.water.shares[field])
  walls = terrace.patches.flat_map(
    patch => grid.around(patch.cell).map(other => (patch.after - hillside.surface[other]).abs())
  )
  FieldReport {
    number: field + 1,
    fields_above: hillside.water.chain(field).size - 1,
    area: terrace.area(),
    level: terrace.level,
    cut: terrace.patches.sum(patch => patch.cut()),
    fill: terrace.patches.sum(patch => patch.fill()),
    highest_wall: walls.max() else panic("a field has at least one cell"),
    drinks: share.need,
    passes_on: share.inflow - share.need,
  }
}
