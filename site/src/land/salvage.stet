// When the ground is shaped or water is taken away, a new hillside is made, and the old fields are
// built on it again, oldest first. So they meet the same rules as any new field.
import ../rules/grid { Cell, Height, are_neighbors }
import ../rules/hillside { Field, Hillside, Spillway, thirst }
import ../rules/terrace { balanced_level }
import ../rules/waterworks { drunk_from }

pub spec fn is_cleared(field: Field, cleared: [Cell]) -> Bool {
  opaque
  any cell in cleared { field.terrace.cells().has(cell) }
}

spec fn is_on_same_land(a: Field, b: Field) -> Bool { a.terrace.cells() == b.terrace.cells() }

// Whether the rules would refuse a field, wherever its spillway was put.
spec fn is_hopeless(field: Field, hillside: Hillside) -> Bool {
  opaque
  every inlet: Spillway { not hillside.allows(field.terrace.cells(), inlet) }
}

// Whether the fields that remain are the right ones. Each is an old one that wasn't cleared, and
// none was left out that could have been kept beside them.
pub spec fn is_salvaged(after: Hillside, before: Hillside, cleared: [Cell]) -> Bool {
  (every kept in after.fields {
    any field in before.fields {
      is_on_same_land(kept, field) and not is_cleared(field, cleared)
    }
  })
    and every field in before.fields {
      is_cleared(field, cleared)
        or (any kept in after.fields { is_on_same_land(kept, field) })
        or is_hopeless(field, after)
    }
}

// The spring that a field's water first came from.
pub spec fn spring_of(field: Int, hillside: Hillside) -> Cell {
  hillside.springs[hillside.water.shares[field].spring]
}

// Whether an old field still has its land, its spillway and its spring.
pub spec fn has_stayed(field: Int, after: Hillside, before: Hillside) -> Bool {
  after.owners[before.fields[field].inlet.to] is some(kept)
    and is_on_same_land(after.fields[kept], before.fields[field])
    and after.fields[kept].inlet == before.fields[field].inlet
    and spring_of(kept, after) == spring_of(field, before)
}

// Whether the ground under a field and beside it is as it was.
spec fn is_on_same_ground(field: Field, after: [Height], before: [Height]) -> Bool {
  every cell in field.terrace.cells() {
    every other: Cell {
      if other == cell or are_neighbors(cell, other) { after[other] == before[other] }
    }
  }
}

// Whether an old spring still gives all that its fields drank, and no brush has come up to them.
spec fn is_undisturbed(spring: Size, after: Hillside, before: Hillside, cleared: [Cell]) -> Bool {
  after.springs.find(before.springs[spring]) is some(same)
    and after.water.supplies[same].flow >= drunk_from(spring, before.water.shares)
    and every k, field in before.fields {
      if before.water.shares[k].spring == spring {
        not is_cleared(field, cleared) and is_on_same_ground(field, after.ground, before.ground)
      }
    }
}

// Whether each spring that wasn't disturbed has all of its fields, whatever befell the others.
pub spec fn spares_bystanders(after: Hillside, before: Hillside, cleared: [Cell]) -> Bool {
  every field, share in before.water.shares {
    if is_undisturbed(share.spring, after, before, cleared) { has_stayed(field, after, before) }
  }
}

// Builds as many of the old fields as can still be watered, apart from those with a cleared cell.
// Returns their old positions, in their new order.
pub fn rebuild(edit hillside: Hillside, before: Hillside, cleared: [Cell]) -> List<Size> {
  proved require hillside.fields.is_empty()
  claim hillside.has_springs_of(old hillside) and hillside.ground == old hillside.ground
  claim are_at(result, hillside, before)
  claim is_salvaged(hillside, before, cleared)
  claim spares_bystanders(hillside, before, cleared)

  var built = List<Size>(), waiting = spared(before, cleared)
  spec wanted = waiting

  // A field that has lost its source may find another among those that were built after it.
  loop {
    invariant every field: Size {
      wanted.has(field) == (built.has(field) or waiting.has(field))
    }

    still_waiting = rebuild_each(edit hillside, before, waiting, edit built)
    if still_waiting.size == waiting.size {
      prove every k, field in built {
        wanted.has(field)
          and not is_cleared(before.fields[field], cleared)
          and is_on_same_land(hillside.fields[k], before.fields[field])
      }

      prove every k, field in before.fields {
        is_cleared(field, cleared)
          or built.has(k)
          or (still_waiting.has(k) and is_hopeless(field, hillside))
      }

      return built
    }

    waiting = still_waiting
  }
}

// Whether each field is the one that used to be at its position in the list.
pub spec fn are_at(positions: [Size], hillside: Hillside, before: Hillside) -> Bool {
  positions.size == hillside.fields.size and every k, field in positions {
    field < before.fields.size and is_on_same_land(hillside.fields[k], before.fields[field])
  }
}

// The fields that have no cleared cell, oldest first.
fn spared(before: Hillside, cleared: [Cell]) -> List<Size> {
  claim every field: Size {
    result.has(field)
      == (field < before.fields.size and not is_cleared(before.fields[field], cleared))
  }

  lost = Set.of(cleared.filter_map(cell => before.owners[cell]))
  prove every k, field in before.fields { lost.has(k) == is_cleared(field, cleared) } by {
    prove every cell: Cell {
      field.terrace.cells().has(cell) == (before.owners[cell] == k)
    }
  }

  all = List.filled_by(before.fields.size, field => Size(field))
  prove every k in 0..before.fields.size { all[k] == k }
  all.filter(field => not lost.has(field))
}

// Tries each waiting field once, and returns those that are still waiting.
fn rebuild_each(
  edit hillside: Hillside,
  before: Hillside,
  waiting: [Size],
  edit built: List<Size>,
) -> List<Size> {
  proved require are_at(built, hillside, before)
    and every field in waiting { field < before.fields.size }
  claim hillside.has_springs_of(old hillside) and hillside.ground == old hillside.ground
  claim are_at(built, hillside, before)
  claim every field: Size {
    ((old built).has(field) or waiting.has(field)) == (built.has(field) or result.has(field))
  }

  claim if result.size == waiting.size {
    every field in result { is_hopeless(before.fields[field], hillside) }
  }

  var still_waiting = List<Size>()
  for k, field in waiting {
    invariant are_at(built, hillside, before) and still_waiting.size <= k
    invariant every other: Size {
      ((old built).has(other) or waiting[..k].has(other))
        == (built.has(other) or still_waiting.has(other))
    }

    invariant if still_waiting.size == k {
      every other in still_waiting { is_hopeless(before.fields[other], hillside) }
    }

    if rebuild_one(edit hillside, before.fields[field]) {
      built.push(field)
    } else {
      still_waiting.push(field)
    }
  }

  still_waiting
}

fn rebuild_one(edit hillside: Hillside, field: Field) -> Bool {
  claim hillside.has_springs_of(old hillside) and hillside.keeps_fields_of(old hillside)
  claim if result {
    hillside.fields.size == old hillside.fields.size + 1
      and is_on_same_land(hillside.fields[old hillside.fields.size], field)
  } else {
    identical(hillside, old hillside) and is_hopeless(field, hillside)
  }

  // A field keeps its old spillway if that still has water.
  cells = field.terrace.cells()
  hillside.build_piece(cells, field.inlet) catch _ {
    inlet = inlet_for(cells, hillside) else return false
    hillside.build_piece(cells, inlet) catch _ { return false }
  }

  true
}

fn inlet_for(cells: [Cell], hillside: Hillside) -> Spillway? {
  proved require cells.size > 0

  // If the rules would accept any spillway, they accept this one.
  claim every other: Spillway {
    if hillside.allows(cells, other) { result is some(inlet) and hillside.allows(cells, inlet) }
  }

  level = balanced_level(cells, hillside.ground)
  for to in cells {
    for from in grid.around(to) {
      if can_feed(from, level, cells.size, hillside) { return Spillway { from, to } }
    }
  }

  none
}

fn can_feed(from: Cell, level: Height, area: Size, hillside: Hillside) -> Bool {
  hillside.source_at(from) is some(source)
    and hillside.water.level_of(source) > level
    and hillside.water.spare_at(source) >= area * thirst
}
