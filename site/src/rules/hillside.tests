import ./grid { columns }

// A slope that drops by `fall` millimeters at each of its first rows, with a spring at cell 0.
fn slope(fall: Int, flow: Size = 1000) -> Hillside {
  var hillside =
    Hillside(List.filled_by(cell_count, cell => Height(100_000 - min(cell / columns, 20) * fall)))
  hillside.add_spring(0, flow)
  hillside
}

// Builds a field two cells wide on these rows, and feeds it from the row above.
fn build_rows(edit hillside: Hillside, first: Int, last: Int) {
  var cells = List<Cell>()
  for row in first..=last { cells.extend([row * columns, row * columns + 1]) }
  hillside.build(cells, Spillway { from: (first - 1) * columns, to: first * columns })
}

test "a field is leveled, and feeds the one below it" {
  var hillside = slope(400)
  build_rows(edit hillside, 1, 3)
  build_rows(edit hillside, 4, 5)
  expect [1, 2, 3, 4, 5, 6].map(row => hillside.surface[row * columns])
    == [99_200, 99_200, 99_200, 98_200, 98_200, 97_600]
  expect hillside.water.shares.map(share => (share.source, share.inflow))
    == [(:spring(0), 100), (:field(0), 40)]
}

test "steep ground allows only a narrow field" {
  var hillside = slope(900)
  expect build_rows(edit hillside, 1, 3) fails Refusal.wall_too_high
  build_rows(edit hillside, 1, 2)
}

test "water won't pass to a field that's level with its source, or above it" {
  var flat = slope(0), rising = slope(-100)
  expect build_rows(edit flat, 1, 2) fails Refusal.not_lower
  expect build_rows(edit rising, 1, 2) fails Refusal.not_lower
}

test "the last liter can be used, and no more" {
  var hillside = slope(400, flow: 100)
  build_rows(edit hillside, 1, 3)
  expect build_rows(edit hillside, 4, 6) fails Refusal.too_little_water
  build_rows(edit hillside, 4, 5)
  expect hillside.water.supplies[0].spare == 0
}

test "a field needs free ground, and a spillway from a source beside it" {
  var hillside = slope(400)
  inlet = Spillway { from: 0, to: columns }
  expect build_rows(edit hillside, 2, 3) fails Refusal.no_source
  expect hillside.build([], inlet) fails Refusal.bad_plot
  expect hillside.build([columns, columns], inlet) fails Refusal.bad_plot
  expect hillside.build([0, columns], inlet) fails Refusal.bad_plot
  expect hillside.build([2 * columns], Spillway { from: 0, to: 2 * columns }) fails Refusal.bad_plot
  build_rows(edit hillside, 1, 2)
  expect build_rows(edit hillside, 2, 3) fails Refusal.bad_plot
}

test "a plot in pieces is refused, so water can't jump over wild ground" {
  var hillside = slope(400, flow: 5000)
  inlet = Spillway { from: 0, to: columns }
  expect hillside.build([384, 584], inlet) fails Refusal.bad_plot
  expect hillside.build([968], Spillway { from: 584, to: 968 }) fails Refusal.no_source
  hillside.build(List.filled_by(201, k => Cell(384 + k)), inlet)
  hillside.build([968], Spillway { from: 584, to: 968 })
}
