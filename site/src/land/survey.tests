import shading { vec2 }
import ./places { cell_near }

const middle = cell_near(vec2(190, 60))

// A plane that drops by `fall` millimeters at each row.
fn plane(fall: Int) -> Hillside {
  Hillside(
    List.filled_by(grid.cell_count, cell => Height(110_000 - min(grid.row_of(cell), 100) * fall))
  )
}

fn plot_on(hillside: Hillside) -> List<Cell> {
  Survey(hillside.ground).stake_out(hillside, middle, 30)
}

// How many cells of the plot are straight uphill or downhill of its start.
fn breadth(plot: [Cell]) -> Int {
  plot.count(cell => grid.column_of(cell) == grid.column_of(middle))
}

test "steep ground gives a thin ribbon, and gentle ground a broad pool" {
  (ribbon, pool) = (plot_on(plane(500)), plot_on(plane(70)))
  expect 1 <= breadth(ribbon) <= 4 and ribbon.size > 100
  expect breadth(pool) >= 14
}

test "a cliff gives no plot" { expect plot_on(plane(900)).is_empty() }

test "a spring is put at the brink of its tier, near the place that was marked" {
  hillside = plane(70)
  survey = Survey(hillside.ground)
  site = survey.spring_site(hillside, center_of(middle)) else panic("the slope is gentle")
  expect (center_of(site) - center_of(middle)).length() < 12
  expect grid.around(site).any(other => survey.tier(other) < survey.tier(site))
}

test "a cliff has no site for a spring" {
  hillside = plane(900)
  expect Survey(hillside.ground).spring_site(hillside, center_of(middle)) is none
}
