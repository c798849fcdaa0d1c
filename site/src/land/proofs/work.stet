// Why the fields of any hillside can be built again, in order.
part of work

// Whether a hillside is another one as it stood before its later fields were built.
spec fn is_start_of(part: Hillside, whole: Hillside) -> Bool {
  count = part.fields.size
  part.ground == whole.ground
    and part.springs == whole.springs
    and count <= whole.fields.size
    and (every cell: Cell {
      part.owners[cell]
        == if whole.owners[cell] is some(field) and field < count { some(field) } else { none }
    })
    and (every k, share in part.water.shares {
      share.level == whole.water.shares[k].level and share.spring == whole.water.shares[k].spring
    })
    and every k, supply in part.water.supplies {
      supply.spare == whole.water.supplies[k].flow - drunk_from(k, whole.water.shares[..count])
    }
}

// Whether a record is of the field that comes next, on the way from one to the other.
spec fn is_next(record: FieldRecord, part: Hillside, whole: Hillside) -> Bool {
  is_start_of(part, whole)
    and part.fields.size < whole.fields.size
    and is_recorded(record, part.fields.size, whole)
}

proof fn bare_is_start(part: Hillside, whole: Hillside, flow: Size) {
  require part.fields.is_empty() and part.ground == whole.ground and part.springs == whole.springs
  require part.flows_at(flow) and whole.flows_at(flow)
  claim is_start_of(part, whole)
}

// Whether a field meets every rule, at the level that's recorded.
spec fn fits(record: FieldRecord, hillside: Hillside) -> Bool {
  FieldRecord { cells, level, inlet, .. } = record
  is_one_piece(cells)
    and is_rising(cells)
    and cells.has(inlet.to)
    and are_neighbors(inlet.from, inlet.to)
    and salvage.mean_height(cells, hillside.ground) == level
    and hillside.source_at(inlet.from) is some(source)
    and level < hillside.water.level_of(source)
    and cells.size * thirst <= hillside.water.spare_at(source)
    and every cell in cells {
      hillside.is_free(cell) and can_hold(level, cell, hillside.ground)
    }
}

// The next field finds its land free, its source in place and its water spare.
proof fn next_fits(record: FieldRecord, part: Hillside, whole: Hillside) {
  require is_next(record, part, whole)

  next = part.fields.size
  (field, share) = (whole.fields[next], whole.water.shares[next])
  claim fits(record, part)

  salvage.owns_its_cells(next, whole)
  salvage.levels_as_before(next, part, whole)
  prove every cell in field.terrace.cells() { part.is_free(cell) }
  prove part.source_at(field.inlet.from) == share.source
  prove part.water.spring_of(share.source) == share.spring
  prove share.level < part.water.level_of(share.source)
  prove drunk_from(share.spring, whole.water.shares[..next]) + share.need
    <= drunk_from(share.spring, whole.water.shares)
  prove share.need <= part.water.spare_at(share.source)
}

// And once it's built, it's as it was.
proof fn next_is_as_before(later: Hillside, part: Hillside, whole: Hillside) {
  require is_start_of(part, whole) and part.fields.size < whole.fields.size

  next = part.fields.size
  (field, share) = (whole.fields[next], whole.water.shares[next])

  require later.keeps_fields_of(part) and later.has_springs_of(part)
  require later.adds(part, field.terrace.cells(), field.inlet) and later.pays_for_last(part)

  claim is_start_of(later, whole)
  claim later.fields[next].terrace.level == field.terrace.level
  claim later.water.shares[next].spring == share.spring

  salvage.owns_its_cells(next, whole)
  salvage.owns_its_cells(next, later)
  salvage.levels_as_before(next, later, whole)
  salvage.levels_as_before(next, later, later)
  prove every cell: Cell {
    if later.owners[cell] is some(k) {
      if k == next { whole.owners[cell] == next } else { part.owners[cell] == k }
    }
  }

  prove every cell: Cell {
    part.owners[cell] is none or later.owners[cell] == part.owners[cell]
  }

  prove later.water.shares[next].source == share.source
  prove later.water.shares[next].spring == share.spring
  prove later.water.shares[next].need == share.need
}
