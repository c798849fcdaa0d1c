// When the ground is shaped or water is taken away, a new hillside is made, and the old fields are
// built on it again. So they meet the same rules as any new field. Those that still have their own
// water come first, and in a second round the others may take what's spare.
import ../rules/grid { Cell, Height, are_neighbors }
import ../rules/hillside { Field, Hillside, Spillway, thirst }
import ../rules/terrace { balanced_level }
import ../rules/walls { can_hold }
import ../rules/waterworks { drunk_from }

part proofs/salvage

pub spec fn is_cleared(field: Field, cleared: [Cell]) -> Bool {
  opaque
  any cell in cleared { field.terrace.cells().has(cell) }
}

spec fn is_on_same_land(a: Field, b: Field) -> Bool { a.terrace.cells() == b.terrace.cells() }

// Whether the rules would refuse a field, wherever its spillway was put.
spec fn is_hopeless(field: Field, hillside: Hillside) -> Bool {
  opaque
  every inlet: Spillway { not hillside.allows(field.terrace.cells(), inlet) }
}

// Whether the fields that remain are the right ones. Each is an old one that wasn't cleared, and
// none was left out that could have been kept beside them.
pub spec fn is_salvaged(after: Hillside, before: Hillside, cleared: [Cell]) -> Bool {
  (every kept in after.fields {
    any field in before.fields {
      is_on_same_land(kept, field) and not is_cleared(field, cleared)
    }
  })
    and every field in before.fields {
      is_cleared(field, cleared)
        or (any kept in after.fields { is_on_same_land(kept, field) })
        or is_hopeless(field, after)
    }
}

// The spring that a field's water first came from.
pub spec fn spring_of(field: Int, hillside: Hillside) -> Cell {
  hillside.springs[hillside.water.shares[field].spring]
}

// Whether an old field still has its land, its spillway and its spring.
pub spec fn has_stayed(field: Int, after: Hillside, before: Hillside) -> Bool {
  after.owners[before.fields[field].inlet.to] is some(kept)
    and is_on_same_land(after.fields[kept], before.fields[field])
    and after.fields[kept].inlet == before.fields[field].inlet
    and spring_of(kept, after) == spring_of(field, before)
}

// Whether the ground under a field and beside it is as it was.
spec fn is_on_same_ground(field: Field, after: [Height], before: [Height]) -> Bool {
  every cell in field.terrace.cells() {
    every other: Cell {
      if other == cell or are_neighbors(cell, other) { after[other] == before[other] }
    }
  }
}

// Whether an old spring still gives all that its fields drank, and no brush has come up to them.
spec fn is_undisturbed(spring: Size, after: Hillside, before: Hillside, cleared: [Cell]) -> Bool {
  after.springs.find(before.springs[spring]) is some(same)
    and after.water.supplies[same].flow >= drunk_from(spring, before.water.shares)
    and every k, field in before.fields {
      if before.water.shares[k].spring == spring {
        not is_cleared(field, cleared) and is_on_same_ground(field, after.ground, before.ground)
      }
    }
}

// Whether each spring that wasn't disturbed has all of its fields, whatever befell the others.
pub spec fn spares_bystanders(after: Hillside, before: Hillside, cleared: [Cell]) -> Bool {
  every field, share in before.water.shares {
    if is_undisturbed(share.spring, after, before, cleared) { has_stayed(field, after, before) }
  }
}

// Builds as many of the old fields as can still be watered, apart from those with a cleared cell.
// Returns their old positions, in their new order.
pub fn rebuild(edit hillside: Hillside, before: Hillside, cleared: [Cell]) -> List<Size> {
  proved require hillside.fields.is_empty() and has_no_new_spring(hillside, before)
  claim hillside.has_springs_of(old hillside) and hillside.ground == old hillside.ground
  claim are_at(result, hillside, before)
  claim is_salvaged(hillside, before, cleared)
  claim spares_bystanders(hillside, before, cleared)

  var built = List<Size>()
  var waiting = first_round(edit hillside, before, cleared, edit built)
  spec wanted = built + waiting

  // A field that has lost its source may find another among those that were built after it.
  loop {
    // No field that the brush spared is forgotten.
    invariant every field: Size {
      wanted.has(field) == (built.has(field) or waiting.has(field))
    }

    invariant spares_bystanders(hillside, before, cleared)

    still_waiting = rebuild_each(edit hillside, before, waiting, edit built)
    if still_waiting.size == waiting.size {
      prove every k, field in built {
        wanted.has(field)
          and not is_cleared(before.fields[field], cleared)
          and is_on_same_land(hillside.fields[k], before.fields[field])
      }

      prove every k, field in before.fields {
        is_cleared(field, cleared)
          or built.has(k)
          or (still_waiting.has(k) and is_hopeless(field, hillside))
      }

      return built
    }

    waiting = still_waiting
  }
}

// Whether each field is the one that used to be at its position in the list.
pub spec fn are_at(positions: [Size], hillside: Hillside, before: Hillside) -> Bool {
  positions.size == hillside.fields.size and every k, field in positions {
    field < before.fields.size and is_on_same_land(hillside.fields[k], before.fields[field])
  }
}

// ## The first round

spec fn has_no_new_spring(hillside: Hillside, before: Hillside) -> Bool {
  every cell in hillside.springs { before.springs.has(cell) }
}

// Builds each old field that can stay as it was, oldest first. Returns the others that have no
// cleared cell.
fn first_round(
  edit hillside: Hillside,
  before: Hillside,
  cleared: [Cell],
  edit built: List<Size>,
) -> List<Size> {
  proved require hillside.fields.is_empty() and built.is_empty()
  proved require has_no_new_spring(hillside, before)
  claim hillside.has_springs_of(old hillside) and hillside.ground == old hillside.ground
  claim are_at(built, hillside, before)
  claim every field: Size {
    (built.has(field) or result.has(field))
      == (field < before.fields.size and not is_cleared(before.fields[field], cleared))
  }

  claim spares_bystanders(hillside, before, cleared)

  lost = fields_on(cleared, before)
  var cut_off = List<Size>()
  for field in 0..before.fields.size {
    invariant hillside.has_springs_of(old hillside) and hillside.ground == old hillside.ground
    invariant are_at(built, hillside, before) and has_own_springs(hillside, before)
    invariant every other: Size {
      (built.has(other) or cut_off.has(other)) == (other < field and not lost.has(other))
    }

    invariant is_kept_up_to(field, hillside, before, cleared)

    proof if is_undisturbed(before.water.shares[field].spring, hillside, before, cleared) {
      prove not lost.has(field)
      bystander_is_allowed(field, hillside, before, cleared, built)
    }

    if lost.has(field) { continue }
    spec earlier = hillside
    if keep_as_it_was(edit hillside, before, field) {
      proof stays_on(hillside, earlier, before, cleared)
      built.push(field)
    } else {
      cut_off.push(field)
    }
  }

  cut_off
}

fn fields_on(cells: [Cell], hillside: Hillside) -> Set<Size> {
  claim every k, field in hillside.fields { result.has(k) == is_cleared(field, cells) } by {
    prove every cell: Cell {
      field.terrace.cells().has(cell) == (hillside.owners[cell] == k)
    }
  }

  Set.of(cells.filter_map(cell => hillside.owners[cell]))
}

// A field's old spillway only has water if the spring or the field that fed it has stayed.
fn keep_as_it_was(edit hillside: Hillside, before: Hillside, field: Size) -> Bool {
  proved require field < before.fields.size
  proved require has_no_new_spring(hillside, before) and has_own_springs(hillside, before)
  claim hillside.has_springs_of(old hillside) and hillside.keeps_fields_of(old hillside)
  claim has_own_springs(hillside, before)
  claim if can_stay(field, old hillside, before) { result }
  claim if result {
    hillside.adds(old hillside, before.fields[field].terrace.cells(), before.fields[field].inlet)
      and has_stayed(field, hillside, before)
      and every k, cell in hillside.springs {
        hillside.water.supplies[k].spare
          == (old hillside).water.supplies[k].spare
            - (if cell == spring_of(field, before) { before.water.shares[field].need } else { 0 })
      }
  } else {
    identical(hillside, old hillside)
  }

  hillside.build_piece(before.fields[field].terrace.cells(), before.fields[field].inlet) catch _ {
    return false
  }

  spec last = old hillside.fields.size
  spec from = before.fields[field].inlet.from
  prove hillside.fields[last].inlet.from == from
  prove every cell: Cell {
    before.fields[field].terrace.cells().has(cell) == (before.owners[cell] == field)
  }

  prove every cell: Cell {
    if hillside.owners[cell] is some(k) {
      if k == last { before.owners[cell] == field } else { (old hillside).owners[cell] == k }
    }
  }

  prove spring_of(last, hillside) == spring_of(field, before) by {
    cases hillside.water.shares[last].source, before.water.shares[field].source
  }

  true
}

// ## The second round

// Tries each waiting field once, and returns those that are still waiting.
fn rebuild_each(
  edit hillside: Hillside,
  before: Hillside,
  waiting: [Size],
  edit built: List<Size>,
) -> List<Size> {
  proved require are_at(built, hillside, before)
    and every field in waiting { field < before.fields.size }
  claim hillside.has_springs_of(old hillside) and hillside.ground == old hillside.ground
  claim are_at(built, hillside, before)
  claim every field: Size {
    ((old built).has(field) or waiting.has(field)) == (built.has(field) or result.has(field))
  }

  claim if result.size == waiting.size {
    every field in result { is_hopeless(before.fields[field], hillside) }
  }

  var still_waiting = List<Size>()
  for k, field in waiting {
    invariant are_at(built, hillside, before) and still_waiting.size <= k
    invariant every other: Size {
      ((old built).has(other) or waiting[..k].has(other))
        == (built.has(other) or still_waiting.has(other))
    }

    invariant if still_waiting.size == k {
      every other in still_waiting { is_hopeless(before.fields[other], hillside) }
    }

    if rebuild_one(edit hillside, before.fields[field]) {
      built.push(field)
    } else {
      still_waiting.push(field)
    }
  }

  still_waiting
}

fn rebuild_one(edit hillside: Hillside, field: Field) -> Bool {
  claim hillside.has_springs_of(old hillside) and hillside.keeps_fields_of(old hillside)
  claim if result {
    hillside.fields.size == old hillside.fields.size + 1
      and is_on_same_land(hillside.fields[old hillside.fields.size], field)
  } else {
    identical(hillside, old hillside) and is_hopeless(field, hillside)
  }

  // A field keeps its old spillway if that still has water.
  cells = field.terrace.cells()
  hillside.build_piece(cells, field.inlet) catch _ {
    inlet = inlet_for(cells, hillside) else return false
    hillside.build_piece(cells, inlet) catch _ { return false }
  }

  true
}

fn inlet_for(cells: [Cell], hillside: Hillside) -> Spillway? {
  proved require cells.size > 0

  // If the rules would accept any spillway, they accept this one.
  claim every other: Spillway {
    if hillside.allows(cells, other) { result is some(inlet) and hillside.allows(cells, inlet) }
  }

  level = balanced_level(cells, hillside.ground)
  for to in cells {
    for from in grid.around(to) {
      if can_feed(from, level, cells.size, hillside) { return Spillway { from, to } }
    }
  }

  none
}

fn can_feed(from: Cell, level: Height, area: Size, hillside: Hillside) -> Bool {
  hillside.source_at(from) is some(source)
    and hillside.water.level_of(source) > level
    and hillside.water.spare_at(source) >= area * thirst
}
