import shading { vec2 }
import ./places { cell_near }

const middle = cell_near(vec2(190, 60))

// A plane that drops by `fall` millimeters at each row.
fn plane(fall: Int) -> Hillside {
  Hillside(
    List.filled_by(grid.cell_count, cell => Height(110_000 - min(grid.row_of(cell), 100) * fall))
  )
}

fn plot_on(hillside: Hillside) -> List<Cell> {
  Survey(hillside.ground).stake_out(hillside, middle, 30)
}

// How many cells of the plot are straight uphill or downhill of its start.
fn breadth(plot: [Cell]) -> Int {
  plot.count(cell => grid.column_of(cell) == grid.column_of(middle))
}

test "steep ground gives a thin ribbon, and gentle ground a broad pool" {
  (ribbon, pool) = (plot_on(plane(500)), plot_on(plane(70)))
  expect 1 <= breadth(ribbon) <= 4 and ribbon.size > 100
  expect breadth(pool) >= 14
}

test "a cliff gives no plot" { expect plot_on(plane(900)).is_empty() }

test "a spring slides down to the brink of its tier" {
  survey = Survey(plane(70).ground)
  brink = survey.brink_below(middle)
  expect survey.tier(brink) == survey.tier(middle)
  expect grid.around(brink).any(other => survey.tier(other) < survey.tier(middle))
}

test "on level ground, a spring doesn't slide forever" {
  survey = Survey { contours: List.filled(grid.cell_count, 5.5) }
  expect survey.brink_below(middle) == middle
}
