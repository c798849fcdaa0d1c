// One spring feeds field 0, which feeds 1 and 2, and 2 feeds 3.
fn forked() -> Waterworks {
  var water = Waterworks()
  water.add_spring(900, 100)
  water.connect(:spring(0), 800, 10)
  water.connect(:field(0), 700, 20)
  water.connect(:field(0), 600, 30)
  water.connect(:field(2), 500, 5)
  water
}

test "a field takes in enough for itself and for all below it" {
  water = forked()
  expect water.shares.map(share => share.inflow) == [65, 20, 35, 5]
  expect water.spare_at(:field(1)) == 35
}

test "a chain runs from the spring to the field, and leaves out other branches" {
  expect forked().chain(3) == [0, 2, 3]
  expect forked().chain(0) == [0]
}

test "each spring pays only for its own fields" {
  var water = forked()
  water.add_spring(400, 50)
  water.connect(:spring(1), 300, 50)
  expect water.supplies.map(supply => supply.spare) == [35, 0]
}

// This works the flows out a second way, from whole chains.
test "each inflow is the need of every field whose chain passes through it" (
  fields: List<(u8, u8)>,
) {
  var water = Waterworks()
  water.add_spring(grid.max_height, 1_000_000)
  for field, (pick, need) in fields {
    above = Int(pick) % (field + 1)
    source = if above == field { Source.spring(0) } else { Source.field(above) }
    water.connect(source, water.level_of(source) - 1, need)
  }

  for field, share in water.shares {
    var expected = 0
    for below, other in water.shares {
      if water.chain(below).has(field) { expected += other.need }
    }

    expect share.inflow == expected
  }
}
