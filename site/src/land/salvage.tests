import random
import ../rules/grid { cell_count, columns }
import ../rules/waterworks { Share }

// These tests use a corner of the map, where the ground drops 300 mm at each row.
const side = 7

fn slope() -> List<Height> {
  var ground = List<Height>.filled(cell_count, 50_000)
  for row in 0..=side {
    for column in 0..=side + 2 { ground[at(column, row)] -= row * 300 }
  }

  ground
}

fn at(column: Int, row: Int) -> Cell { row * columns + column }

fn bare(ground: [Height], springs: [Cell], flow: Size) -> Hillside {
  var hillside = Hillside(ground)
  for cell in springs { hillside.add_spring(cell, flow) }
  hillside
}

// Builds a field along a row, which is fed from the cell above one of its own.
fn build_strip(edit hillside: Hillside, first: Cell, width: Int, inlet_at: Int = 0) {
  hillside.build(List.filled_by(width, k => Cell(first + k)), Spillway {
    from: first + inlet_at - columns,
    to: first + inlet_at,
  })
}

test "a field whose spring is stopped gets only the water that another's own fields leave" {
  var before = bare(slope(), [0, 1], 30)
  build_strip(edit before, at(1, 1), 2)
  build_strip(edit before, at(0, 1), 1)
  build_strip(edit before, at(0, 2), 2)
  build_strip(edit before, at(2, 2), 1)

  // Field 1 is level with field 0, so it goes dry, but field 2 can be fed from field 0.
  var enough = bare(slope(), [1], 50), too_little = bare(slope(), [1], each(40, 49))
  expect rebuild(edit too_little, before, []) == [0, 3]
  expect rebuild(edit enough, before, []) == [0, 3, 2]
  expect enough.fields[2].inlet == Spillway { from: at(1, 1), to: at(1, 2) }
}

test "a field that only a younger one can feed is built after it, if there's water left" {
  var before = bare(slope(), [0, 1], 30)
  build_strip(edit before, at(0, 1), 1)
  build_strip(edit before, at(0, 2), 2)
  build_strip(edit before, at(1, 1), 1)

  var enough = bare(slope(), [0, 1], 30), too_little = bare(slope(), [0, 1], 29)
  expect rebuild(edit enough, before, [at(0, 1)]) == [2, 1]
  expect rebuild(edit too_little, before, [at(0, 1)]) == [2]
}

// ## A plain model, which uses none of the rules' code

data Plot { was: Size, cells: List<Cell>, inlet: Spillway, level: Int, spring: Cell }

// To the left, to the right, behind and in front.
fn neighbors(cell: Cell) -> List<Cell> {
  (column, row) = (cell % columns, cell / columns)
  [(column - 1, row), (column + 1, row), (column, row - 1), (column, row + 1)]
    .filter(((x, y)) => x >= 0 and y >= 0)
    .map(((x, y)) => at(x, y))
}

data Model { ground: List<Height>, springs: List<Cell>, flow: Size, plots: List<Plot> = [] }

fn Model.try_to_keep(edit self, was: Size, field: Field, is_first_round: Bool) {
  cells = field.terrace.patches.map(patch => patch.cell)
  level = cells.sum(cell => @ground[cell]) / cells.size
  touched = cells + cells.flat_map(neighbors)
  if touched.any(cell => not (-1500 <= level - @ground[cell] < 1500)) { return }

  others = cells.flat_map(to => neighbors(to).map(from => Spillway { from, to }))
  for inlet in [field.inlet] + others {
    if is_first_round and inlet != field.inlet { return }
    (height, spring) = match @plots.first_where(plot => plot.cells.has(inlet.from)) {
      some(plot) => (plot.level, plot.spring)
      none => if @springs.has(inlet.from) {
        (Int(@ground[inlet.from]), inlet.from)
      } else {
        continue
      }
    }

    area = @plots.filter(plot => plot.spring == spring).sum(plot => plot.cells.size) + cells.size
    if height > level and area * 10 <= @flow {
      @plots.push(Plot { was, cells, inlet, level, spring })
      return
    }
  }
}

// The second round goes over the fields as often as could be needed.
fn Model.salvage(edit self, fields: [Field], cleared: [Cell]) {
  for pass in 0..=fields.size {
    for was, field in fields {
      is_brushed = field.terrace.patches.any(patch => cleared.has(patch.cell))
      if not is_brushed and not @plots.any(plot => plot.was == was) {
        @try_to_keep(was, field, pass == 0)
      }
    }
  }
}

// Three springs compete for the corner, with strips that are tried at random.
fn crowded(seed: u32) -> Hillside {
  var rng = random.new(seed), hillside = bare(slope(), [0, 3, 5], 150)
  for _ in 0..200 {
    first = at(rng.below(side), 1 + rng.below(side - 1))
    width = 1 + rng.below(3)
    build_strip(edit hillside, first, width, inlet_at: rng.below(width)) catch _ { continue }
  }

  hillside
}

test "the hillsides that are drawn have plenty of fields to compete" {
  expect List.filled_by(20, seed => crowded(u32(seed)).fields.size).sum() > 20 * 12
}

test "the fields that remain are the model's, in its order and with its spillways" (seed: u32) {
  before = crowded(seed)
  var rng = random.new(seed)
  for _ in 0..8 {
    var ground = before.ground
    cleared = List.filled_by(rng.below(3), _ => at(rng.below(side), rng.below(side)))
    for cell in cleared { ground[cell] += rng.below(4000) - 2000 }
    springs = before.springs.filter(_ => rng.below(4) > 0)
    flow = if rng.below(2) == 0 { 150 } else { rng.below(150) }

    var after = bare(ground, springs, flow), model = Model { ground, springs, flow }
    kept = rebuild(edit after, before, cleared)
    model.salvage(before.fields, cleared)
    expect model.plots == List.filled_by(kept.size, k => Plot {
      was: kept[k],
      cells: after.fields[k].terrace.cells(),
      inlet: after.fields[k].inlet,
      level: after.fields[k].terrace.level,
      spring: after.springs[after.water.shares[k].spring],
    })
  }
}

// This is the harm, with no model: a change must cost nothing to the fields that came before it.
test "the fields that are older than the first to lose its ground or its water stay as they were" (
  seed: u32,
) {
  before = crowded(seed)
  var rng = random.new(seed)
  (stopped, cleared, flow) =
    (rng.below(4), at(rng.below(side), rng.below(side)), 60 + rng.below(91))
  var after =
    bare(before.ground, before.springs.filter(cell => before.springs.get(stopped) != cell), flow)
  _ = rebuild(edit after, before, [cleared])

  var drunk = [0, 0, 0]
  for k, share in before.water.shares {
    drunk[share.spring] += share.need
    if share.spring == stopped or before.owners[cleared] == k or drunk[share.spring] > flow {
      break
    }

    expect after.fields[k] == before.fields[k]
  }
}

// So is this. The flow is what some spring's fields drink, or a little less, so water is scarce.
test "no field loses its water to one that was cut off from its own" (seed: u32) {
  before = crowded(seed)
  var rng = random.new(seed)
  for round in 0..9 {
    springs = before.springs.filter(_ => rng.below(4) > 0)
    flow = max(150 - before.water.supplies[round % 3].spare - round / 3 * 10, 0)
    cleared = at(rng.below(side), rng.below(side))
    var after = bare(before.ground, springs, flow)
    _ = rebuild(edit after, before, [cleared])
    expect not is_any_robbed(after, before, cleared, flow)
  }
}

// Whether a field goes without, though water still gets to its spillway, and its spring has enough
// for it beside the fields that were never cut off.
fn is_any_robbed(after: Hillside, before: Hillside, cleared: Cell, flow: Size) -> Bool {
  var unchanged = List<Int>(), deprived = List<Share>(), drunk = [0, 0, 0]
  for k, share in before.water.shares {
    is_reached = match share.source {
      :spring(spring) => after.springs.has(before.springs[spring])
      :field(above) => unchanged.has(above)
    }

    if not is_reached or before.owners[cleared] == k { continue }
    if after.fields.has(before.fields[k]) {
      unchanged.push(k)
      drunk[share.spring] += share.need
    } else {
      deprived.push(share)
    }
  }

  deprived.any(share => drunk[share.spring] + share.need <= flow)
}
