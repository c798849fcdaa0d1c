// Leveling a piece of ground with nothing but its own earth.
import ./grid { Cell, Height }

// One cell of a terrace, with its height before and after the work.
pub data Patch { cell: Cell, before: Height, after: Height }

pub fn Patch.cut(self) -> Int {
  claim result == if @after < @before { @before - @after } else { 0 }

  max(@before - @after, 0)
}

pub fn Patch.fill(self) -> Int {
  claim @before - @cut() + result == @after

  max(@after - @before, 0)
}

pub type Terrace { pub readonly patches: List<Patch>, pub readonly level: Height }
  // Earth cut equals earth filled, to the liter.
  claim @patches.sum(patch => patch.cut()) == @patches.sum(patch => patch.fill())
  // Its level is the mean height of its ground.
  claim @patches.size > 0 and @level == @patches.sum(patch => patch.before) / @patches.size
  // The floor is flat to within a millimeter.
  claim every patch in @patches { @level <= patch.after <= @level + 1 }

// The level at which cut and fill balance is the mean height of the ground.
pub fn balanced_level(cells: [Cell], ground: [Height]) -> Height {
  require cells.size > 0 and ground.size == grid.cell_count

  cells.sum(cell => ground[cell]) / cells.size
}

// The earth seldom divides evenly among the cells, so the first few take a liter more each.
pub fn Terrace.new(cells: [Cell], ground: [Height]) -> Terrace {
  require cells.size > 0 and ground.size == grid.cell_count
  claim result.level == balanced_level(cells, ground)
  claim result.patches.size == cells.size and result.cells() == cells
  claim every k, patch in result.patches {
    patch.cell == cells[k] and patch.before == ground[cells[k]]
  }

  level = balanced_level(cells, ground)
  left_over = cells.sum(cell => ground[cell]) - level * cells.size
  var patches = List<Patch>()
  for k, cell in cells {
    invariant patches.sum(patch => patch.cut()) - patches.sum(patch => patch.fill())
      == cells[..k].sum(done => ground[done]) - level * k - min(k, left_over)

    patches.push(Patch {
      cell,
      before: ground[cell],
      after: if k < left_over { level + 1 } else { level },
    })
  }

  Terrace { patches, level }
}

// In square meters.
pub fn Terrace.area(self) -> Size { @patches.size }

pub fn Terrace.cells(self) -> List<Cell> { @patches.map(patch => patch.cell) }
