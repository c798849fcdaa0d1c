import ./helpers { finish, with_spring }

fn grown(seed: Int, flow: Size) -> Estate {
  var estate = with_spring(seed, flow)
  finish(edit estate)
  estate
}

test "the builders use nearly all of a spring's water" {
  hillside = grown(each(1, 2, 3), 100_000).hillside
  expect 9900 <= hillside.owners.count(owner => owner is not none) <= 10_000
}

test "a field isn't begun until the water has reached its spillway" {
  estate = grown(1, 60_000)
  for field, share in estate.hillside.water.shares {
    if share.source is :field(above) {
      spillway = center_of(estate.hillside.fields[field].inlet.from)
      expect estate.layouts[field].begun >= estate.layouts[above].wet_at(spillway)
    }
  }
}

test "each field is in one piece, and keeps to one tier" {
  estate = grown(2, 60_000)
  for field in estate.hillside.fields {
    cells = Set.of(field.terrace.patches.map(patch => patch.cell))
    var reached: List<Cell> = [field.inlet.to], next = 0
    while next < reached.size {
      expect estate.survey.tier(reached[next]) == estate.survey.tier(field.inlet.to)
      for other in grid.around(reached[next]) {
        if cells.has(other) and not reached.has(other) { reached.push(other) }
      }

      next += 1
    }

    expect reached.size == cells.size
  }
}

test "a spring that's too weak for the smallest field builds nothing" {
  expect grown(1, 80).hillside.fields.is_empty()
}
