import ./rules/grid { cell_count, columns }
import ./rules/hillside { Spillway }

// The ground drops 400 mm a row. Rows 1 to 3 are one field, and it feeds another on rows 4 and 5.
fn two_fields() -> Hillside {
  var hillside =
    Hillside(List.filled_by(cell_count, cell => Height(10_000 - min(cell / columns, 9) * 400)))
  hillside.add_spring(0, 80)
  hillside.build([1, 2, 3].map(row => row * columns), Spillway { from: 0, to: columns })
  hillside.build([4, 5].map(row => row * columns), Spillway { from: 3 * columns, to: 4 * columns })
  hillside
}

test "the totals add up every field" {
  expect Totals.of(two_fields()) == Totals { springs: 1, fields: 2, area: 5, flow: 80, spare: 30 }
}

test "the spare water is a share of every spring's flow, rounded down" {
  var hillside = two_fields()
  expect Totals.of(hillside).percent_spare() == 37
  hillside.add_spring(9, 80)
  expect Totals.of(hillside).percent_spare() == 68
  expect Totals {}.percent_spare() == 0
}

test "a field's report has its own earth and water" {
  expect FieldReport.of(two_fields(), 0) == FieldReport {
    number: 1,
    fields_above: 0,
    area: 3,
    level: 9200,
    cut: 400,
    fill: 400,
    highest_wall: 1000,
    drinks: 30,
    passes_on: 20,
  }

  expect FieldReport.of(two_fields(), 1).fields_above == 1
}
