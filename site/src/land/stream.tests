import ../rules/grid { cell_count, columns }
import ../rules/hillside { Spillway }
import ./helpers { finish, with_spring }

test "a course runs unbroken from the spring, through each field of the chain and no other" {
  var estate = with_spring(1, 150_000)
  finish(edit estate)
  hillside = estate.hillside
  for field in 0..hillside.fields.size by 7 {
    cells = course(hillside, field)
    expect cells[0] == hillside.springs[0]
    var crossed = List<Size>()
    for k in 1..cells.size {
      expect grid.are_neighbors(cells[k - 1], cells[k])
      owner = hillside.owners[cells[k]] else panic("the course left the fields")
      if crossed.last() != owner { crossed.push(owner) }
    }

    expect crossed == hillside.water.chain(field)
  }
}

test "a course goes around the bend of a field, and not over the gap" {
  var hillside = Hillside(List.filled_by(cell_count, cell => if cell == 0 {
    2000
  } else if cell == 2 {
    0
  } else {
    1000
  }))

  hillside.add_spring(0, 1000)
  bend: List<Cell> = [columns, 2 * columns, 2 * columns + 1, 2 * columns + 2, columns + 2]
  hillside.build(bend.sorted(), Spillway { from: 0, to: columns })
  hillside.build([2], Spillway { from: columns + 2, to: 2 })
  expect course(hillside, 1) == [0] + bend + [2]
}
