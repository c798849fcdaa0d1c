// The mountain with its springs and fields. Other modules can only change it through the methods
// here, so its rules hold whatever they propose.
import ./grid { Cell, Height, are_neighbors, cell_count }
import ./plot { is_one_piece }
import ./terrace { Terrace, balanced_level }
import ./walls { can_hold, wall_limit }
import ./waterworks { Source, Waterworks }

// What a square meter of rice drinks, in liters a day.
pub const thirst = 10

// Water leaves a spring or a field at one cell, and drops into a field at the next.
pub data Spillway { from: Cell, to: Cell }

pub type Field { pub readonly terrace: Terrace, pub readonly inlet: Spillway }
  // Water can reach every cell of a field without leaving it.
  claim is_one_piece(@terrace.cells())
  // No cell is counted twice.
  claim is_rising(@terrace.cells())

pub type Refusal = bad_plot | no_source | not_lower | wall_too_high | too_little_water

// `ground` is the mountain as it was shaped, and `surface` is what the terraces have made of it.
// `owners` says which field each cell is in. Springs and fields have the same positions here as in
// `water`.
pub type Hillside {
  pub readonly ground: List<Height>,
  pub readonly surface: List<Height>,
  pub readonly owners: List<Size?>,
  pub readonly springs: List<Cell> = [],
  pub readonly fields: List<Field> = [],
  pub readonly water: Waterworks = Waterworks(),
}
  claim @ground.size == cell_count and @surface.size == cell_count and @owners.size == cell_count
  claim @water.shares.size == @fields.size and @water.supplies.size == @springs.size
  // No wall exceeds the limit, whether it faces another field or the wild slope.
  claim every a in 0..cell_count {
    every b in 0..cell_count {
      if @owners[a] is not none and are_neighbors(a, b) {
        (@surface[a] - @surface[b]).abs() <= wall_limit
      }
    }
  }
  // No earth is brought to the mountain, or carried off it.
  claim @surface.sum() == @ground.sum()
  // Each terrace's balanced cut and fill is what really happened to its cells.
  claim every k, field in @fields {
    every patch in field.terrace.patches {
      @owners[patch.cell] == k
        and patch.before == @ground[patch.cell]
        and patch.after == @surface[patch.cell]
    }
  }
  // Wild ground is untouched, and every other cell is in the terrace that owns it.
  claim every cell in 0..cell_count {
    match @owners[cell] {
      none => @surface[cell] == @ground[cell]
      some(k) => k < @fields.size and is_floor(@fields[k].terrace, cell, @surface[cell], @ground)
    }
  }
  // The fields' areas add up to the land that's farmed, and all of that land drinks.
  claim @fields.sum(field => field.terrace.area()) == @owners.count(owner => owner is not none)
  claim @fields.sum(field => field.terrace.area()) * thirst
    == @water.shares.sum(share => share.need)
  // The waterworks go by each field's real level and size, and each spring's real height.
  claim every k, field in @fields {
    @water.shares[k].level == field.terrace.level
      and @water.shares[k].need == field.terrace.area() * thirst
  }
  claim every k, cell in @springs {
    @owners[cell] is none and @water.supplies[k].level == @ground[cell]
  }
  // No two springs share a cell.
  claim every k, cell in @springs { not @springs[..k].has(cell) }
  // A spillway joins a field to the very spring or field that feeds it.
  claim every k, field in @fields {
    are_neighbors(field.inlet.from, field.inlet.to)
      and @owners[field.inlet.to] == k
      and match @water.shares[k].source {
        :spring(spring) => @springs[spring] == field.inlet.from
        :field(above) => @owners[field.inlet.from] == above
      }
  }

spec fn is_floor(terrace: Terrace, cell: Cell, height: Height, ground: [Height]) -> Bool {
  terrace.patches.any(patch => patch.cell == cell)
    and terrace.level <= height <= terrace.level + 1
    and ground.size == cell_count
    and can_hold(terrace.level, cell, ground)
}

pub fn Hillside.new(ground: [Height]) -> Hillside {
  require ground.size == cell_count
  claim result.ground == ground and result.fields.is_empty() and result.springs.is_empty()

  Hillside { ground, surface: ground, owners: List.filled(cell_count, none) }
}

pub fn Hillside.is_free(self, cell: Cell) -> Bool {
  claim result
    == (not @springs.has(cell) and every field in @fields { not field.terrace.cells().has(cell) })

  @owners[cell] is none and not @springs.has(cell)
}

// `flow` is in liters a day.
pub fn Hillside.add_spring(edit self, cell: Cell, flow: Size) {
  require @is_free(cell)
  claim @springs == old @springs + [cell] and @water.supplies.last()?.flow == flow
  claim every k, supply in old @water.supplies { @water.supplies[k] == supply }
  claim @keeps_fields_of(old self) and @fields == old @fields

  @springs.push(cell)
  @water.add_spring(@ground[cell], flow)
}

// Only a spring that feeds no field can move.
pub fn Hillside.move_spring(edit self, spring: Size, cell: Cell) {
  require spring < @springs.size and @water.is_idle(spring) and @is_free(cell)
  claim @springs.size == old @springs.size and @springs[spring] == cell
  claim every k, other in old @springs { k == spring or @springs[k] == other }
  claim every k, supply in old @water.supplies { @water.supplies[k].flow == supply.flow }
  claim @keeps_fields_of(old self) and @fields == old @fields and @water.shares == old @water.shares

  @springs[spring] = cell
  @water.move_spring(spring, @ground[cell])
}

// Whether a cell is in no field and beside none, so that no floor or wall depends on its height.
pub fn Hillside.is_clear_of_fields(self, cell: Cell) -> Bool {
  claim result == every other: Cell {
    if other == cell or are_neighbors(cell, other) { @owners[other] is none }
  }

  @owners[cell] is none and grid.around(cell).all(other => @owners[other] is none)
}

// Whether it has just the fields of an earlier hillside, in the same order, each with the same
// land, floor, spillway, spring and water.
pub spec fn Hillside.has_fields_of(self, before: Hillside) -> Bool {
  @fields == before.fields and @owners == before.owners and @water.shares == before.water.shares
}

// A spring that feeds a field is beside it, so only an idle one can rise or sink with its cell.
pub fn Hillside.set_height(edit self, cell: Cell, height: Height) {
  require @is_clear_of_fields(cell)
  claim @has_fields_of(old self) and @has_springs_of(old self)
  claim every other: Cell {
    @ground[other] == if other == cell { height } else { (old @ground)[other] }
  }

  @ground[cell] = height
  @surface[cell] = height
  if @springs.find(cell) is some(spring) { @water.move_spring(spring, height) }
}

// Whether every spring gives this many liters a day.
pub spec fn Hillside.flows_at(self, flow: Size) -> Bool {
  every supply in @water.supplies { supply.flow == flow }
}

pub fn Hillside.set_flow(edit self, flow: Size) {
  require @water.can_do_with(flow)
  claim @flows_at(flow) and @springs == old @springs
  claim @keeps_fields_of(old self) and @fields == old @fields

  @water.set_flow(flow)
}

// The field or the spring at a cell.
pub fn Hillside.source_at(self, cell: Cell) -> Source? {
  claim match result {
    none => @is_free(cell)
    some(:field(field)) => @owners[cell] == field
    some(:spring(spring)) => @springs.get(spring) == cell
  }

  if @owners[cell] is some(field) { return :field(field) }
  :spring(try @springs.find(cell))
}

pub spec fn is_rising(cells: [Cell]) -> Bool {
  every later in 0..cells.size {
    every earlier in 0..later { cells[earlier] < cells[later] }
  }
}

// A plot is some free cells in rising order, so none can be listed twice, and its spillway leads
// into it.
fn Hillside.is_plot(self, cells: [Cell], inlet: Spillway) -> Bool {
  claim result
    == (is_rising(cells)
      and cells.has(inlet.to)
      and are_neighbors(inlet.from, inlet.to)
      and every cell in cells { @is_free(cell) })

  for k in 1..cells.size {
    invariant every later in 0..k {
      every earlier in 0..later { cells[earlier] < cells[later] }
    }

    if cells[k - 1] >= cells[k] { return false }
  }

  cells.has(inlet.to) and are_neighbors(inlet.from, inlet.to) and cells.all(cell => @is_free(cell))
}

// Whether the rules let cells that are in one piece be a field, with this spillway.
pub spec fn Hillside.allows(self, cells: [Cell], inlet: Spillway) -> Bool {
  @is_plot(cells, inlet)
    and @source_at(inlet.from) is some(source)
    and balanced_level(cells, @ground) < @water.level_of(source)
    and cells.all(cell => can_hold(balanced_level(cells, @ground), cell, @ground))
    and cells.size * thirst <= @water.spare_at(source)
}

// Whether every field of an earlier hillside is still here, with all of its land and its water.
pub spec fn Hillside.keeps_fields_of(self, before: Hillside) -> Bool {
  @ground == before.ground
    and @fields.size >= before.fields.size
    and every k, field in before.fields {
      @fields[k] == field and waterworks.is_kept(before.water.shares[k], @water.shares[k])
    }
}

// Whether it has the same springs as an earlier hillside, and none was made to give more or less.
pub spec fn Hillside.has_springs_of(self, before: Hillside) -> Bool {
  @springs == before.springs
    and every k, supply in before.water.supplies { @water.supplies[k].flow == supply.flow }
}

// Whether the last field is this one, and it's the only one that an earlier hillside lacked.
pub spec fn Hillside.adds(self, before: Hillside, cells: [Cell], inlet: Spillway) -> Bool {
  @fields.size == before.fields.size + 1
    and @fields[before.fields.size].terrace.cells() == cells
    and @fields[before.fields.size].inlet == inlet
    and every cell in cells { @owners[cell] == before.fields.size }
}

// Whether the last field's need is all that has been taken from any spring's spare water.
pub spec fn Hillside.pays_for_last(self, before: Hillside) -> Bool {
  @water.shares.last() is some(share) and every k, supply in before.water.supplies {
    @water.supplies[k].spare == supply.spare - (if k == share.spring { share.need } else { 0 })
  }
}

// Makes a field of these cells, or leaves everything as it was.
pub fn Hillside.build(edit self, cells: [Cell], inlet: Spillway) {
  // It's refused only for one of the reasons in the rules.
  claim succeeds == (is_one_piece(cells) and (old self).allows(cells, inlet))
  claim if fails { identical(self, old self) } else { @adds(old self, cells, inlet) }
  claim if succeeds { @pays_for_last(old self) }
  claim @keeps_fields_of(old self) and @has_springs_of(old self)

  if not plot.floods_whole(cells) { fail Refusal.bad_plot }
  @build_piece(cells, inlet)
}

// The same, for cells that are known to be in one piece, as an old field's are. Each dab of a brush
// builds every field again, and flooding them all would make that three times as slow.
pub fn Hillside.build_piece(edit self, cells: [Cell], inlet: Spillway) {
  proved require is_one_piece(cells)
  claim succeeds == (old self).allows(cells, inlet)
  claim if fails { identical(self, old self) } else { @adds(old self, cells, inlet) }
  claim if succeeds { @pays_for_last(old self) }
  claim @keeps_fields_of(old self) and @has_springs_of(old self)

  if not @is_plot(cells, inlet) { fail Refusal.bad_plot }
  source = @source_at(inlet.from) else fail Refusal.no_source
  (level, need) = (balanced_level(cells, @ground), cells.size * thirst)
  if level >= @water.level_of(source) { fail Refusal.not_lower }
  if not cells.all(cell => can_hold(level, cell, @ground)) { fail Refusal.wall_too_high }
  if need > @water.spare_at(source) { fail Refusal.too_little_water }

  terrace = Terrace(cells, @ground)
  lay_floor(terrace, @fields.size, edit @surface, edit @owners)
  prove every cell in cells { @owners[cell] == @fields.size }
  prove @owners[inlet.to] == @fields.size
  prove every cell: Cell {
    (old @owners)[cell] is none or @owners[cell] == (old @owners)[cell]
  }

  @fields.push(Field { terrace, inlet })
  @water.connect(source, level, need)

  // Every floor is near the ground under it and beside it, so no two that meet are far apart.
  prove every a: Cell {
    every b: Cell {
      if @owners[a] is not none and (a == b or are_neighbors(a, b)) {
        (@surface[a] - @ground[b]).abs() <= wall_limit / 2
      }
    }
  }
}

fn lay_floor(terrace: Terrace, field: Size, edit surface: [Height], edit owners: [Size?]) {
  spec patches = terrace.patches
  proved require surface.size == cell_count and owners.size == cell_count
  proved require every k in 0..patches.size {
    every j in 0..k { patches[j].cell < patches[k].cell }
  }

  proved require every patch in patches {
    surface[patch.cell] == patch.before and owners[patch.cell] is none
  }

  claim owners.count(owner => owner is not none)
    == old owners.count(owner => owner is not none) + patches.size
  claim surface.sum() == old surface.sum()
  claim every patch in patches {
    surface[patch.cell] == patch.after and owners[patch.cell] == field
  }

  claim every cell in 0..cell_count {
    patches.any(patch => patch.cell == cell)
      or (surface[cell] == (old surface)[cell] and owners[cell] == (old owners)[cell])
  }

  for k, patch in terrace.patches {
    invariant surface.sum()
      == old surface.sum()
        + patches[..k].sum(done => done.fill())
        - patches[..k].sum(done => done.cut())

    invariant every j in k..patches.size {
      surface[patches[j].cell] == patches[j].before and owners[patches[j].cell] is none
    }

    surface[patch.cell] = patch.after
    owners[patch.cell] = field
  }
}
