import ./helpers { finish, with_spring }

test "a course runs unbroken from the spring, through each field of the chain and no other" {
  var estate = with_spring(1, 150_000)
  finish(edit estate)
  hillside = estate.hillside
  for field in 0..hillside.fields.size by 7 {
    cells = course(hillside, field)
    expect cells[0] == hillside.springs[0]
    var crossed = List<Size>()
    for k in 1..cells.size {
      expect grid.are_neighbors(cells[k - 1], cells[k])
      owner = hillside.owners[cells[k]] else panic("the course left the fields")
      if crossed.last() != owner { crossed.push(owner) }
    }

    expect crossed == hillside.water.chain(field)
  }
}
