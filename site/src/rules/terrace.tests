fn terrace_on(heights: [Height]) -> Terrace {
  var ground = List<Height>.filled(grid.cell_count, 0), cells = List<Cell>()
  for cell, height in heights {
    ground[cell] = height
    cells.push(cell)
  }

  Terrace(cells, ground)
}

test "the earth cut from the back fills the front" {
  terrace = terrace_on([1900, 1500, 1000, 400])
  expect terrace.level == 1200
  expect terrace.patches.map(patch => patch.cut()) == [700, 300, 0, 0]
  expect terrace.patches.map(patch => patch.fill()) == [0, 0, 200, 800]
}

test "the liters that don't divide evenly stay in the field" {
  expect terrace_on([10, 0, 1]).patches.map(patch => patch.after) == [4, 4, 3]
}

test "leveling keeps all the earth" (first: Height, rest: List<Height>) {
  heights = [first] + rest
  expect terrace_on(heights).patches.sum(patch => patch.after) == heights.sum()
}
