// Why the first round keeps every field of a spring that wasn't disturbed.
part of salvage

// Whether all of the land that's farmed is watered by the same spring as before.
spec fn has_own_springs(hillside: Hillside, before: Hillside) -> Bool {
  every cell: Cell {
    if hillside.owners[cell] is some(field) {
      before.owners[cell] is some(was) and spring_of(field, hillside) == spring_of(was, before)
    }
  }
}

// Of the first `count` old fields, the undisturbed ones have stayed, and no spring gives more than
// it gave to those.
spec fn is_kept_up_to(count: Int, hillside: Hillside, before: Hillside, cleared: [Cell]) -> Bool {
  (every field in 0..count {
    if is_undisturbed(before.water.shares[field].spring, hillside, before, cleared) {
      has_stayed(field, hillside, before)
    }
  })
    and every spring, cell in before.springs {
      if hillside.springs.find(cell) is some(same) {
        drunk_from(same, hillside.water.shares) <= drunk_from(spring, before.water.shares[..count])
      }
    }
}

// Building more disturbs no spring, and moves no field that has stayed.
proof fn stays_on(later: Hillside, earlier: Hillside, before: Hillside, cleared: [Cell]) {
  require later.keeps_fields_of(earlier) and later.has_springs_of(earlier)
  claim every share in before.water.shares {
    is_undisturbed(share.spring, later, before, cleared)
      == is_undisturbed(share.spring, earlier, before, cleared)
  }

  claim every field in 0..before.fields.size {
    if has_stayed(field, earlier, before) { has_stayed(field, later, before) }
  }
}

// Whether an old field meets every rule, at its old level and with its old spillway.
spec fn can_stay(field: Size, hillside: Hillside, before: Hillside) -> Bool {
  (terrace, inlet) = (before.fields[field].terrace, before.fields[field].inlet)
  terrace.cells().has(inlet.to)
    and mean_height(terrace.cells(), hillside.ground) == terrace.level
    and hillside.source_at(inlet.from) is some(source)
    and terrace.level < hillside.water.level_of(source)
    and terrace.area() * thirst <= hillside.water.spare_at(source)
    and every cell in terrace.cells() {
      hillside.is_free(cell) and can_hold(terrace.level, cell, hillside.ground)
    }
}

// An undisturbed field finds its land free, its source in place and its water spare.
proof fn bystander_is_allowed(
  field: Size,
  hillside: Hillside,
  before: Hillside,
  cleared: [Cell],
  built: [Size],
) {
  require field < before.fields.size and has_no_new_spring(hillside, before)
  require are_at(built, hillside, before) and not built.has(field)
  require is_kept_up_to(field, hillside, before, cleared)
  require is_undisturbed(before.water.shares[field].spring, hillside, before, cleared)
  claim can_stay(field, hillside, before)

  land_is_free(field, hillside, before, built)
  owns_its_cells(field, before)
  levels_as_before(field, hillside, before)
  share = before.water.shares[field]
  prove drunk_from(share.spring, before.water.shares[..field]) + share.need
    <= drunk_from(share.spring, before.water.shares)
  if share.source is :field(above) {
    feeder_is_in_place(field, above, hillside, before)
  } else {
    spring_is_in_place(field, hillside, before)
  }

  prove is_fed_as_before(field, hillside, before)
  prove hillside.source_at(before.fields[field].inlet.from) is some(source)
    and share.need <= hillside.water.spare_at(source)
}

pub proof fn owns_its_cells(field: Size, hillside: Hillside) {
  require field < hillside.fields.size
  claim every cell: Cell {
    hillside.fields[field].terrace.cells().has(cell) == (hillside.owners[cell] == field)
  }
}

proof fn spring_is_found(spring: Size, hillside: Hillside) {
  require spring < hillside.springs.size
  claim hillside.springs.find(hillside.springs[spring]) == spring
}

proof fn land_is_free(field: Size, hillside: Hillside, before: Hillside, built: [Size]) {
  require field < before.fields.size and has_no_new_spring(hillside, before)
  require are_at(built, hillside, before) and not built.has(field)
  claim every cell in before.fields[field].terrace.cells() { hillside.is_free(cell) }

  prove every cell in before.fields[field].terrace.cells() { hillside.owners[cell] is none } by {
    if hillside.owners[cell] is some(k) {
      owns_its_cells(k, hillside)
      owns_its_cells(built[k], before)
    }
  }
}

// Whether water from its old spring gets to an old field's spillway, from above the field.
spec fn is_fed_as_before(field: Size, hillside: Hillside, before: Hillside) -> Bool {
  hillside.source_at(before.fields[field].inlet.from) is some(source)
    and before.water.shares[field].level < hillside.water.level_of(source)
    and hillside.springs.find(spring_of(field, before)) == hillside.water.spring_of(source)
}

proof fn spring_is_in_place(field: Size, hillside: Hillside, before: Hillside) {
  require field < before.fields.size and before.water.shares[field].source is :spring(_)
  require hillside.springs.has(spring_of(field, before))
  require is_on_same_ground(before.fields[field], hillside.ground, before.ground)
  claim is_fed_as_before(field, hillside, before)

  inlet = before.fields[field].inlet
  prove before.fields[field].terrace.cells().has(inlet.to)
}

proof fn feeder_is_in_place(field: Size, above: Size, hillside: Hillside, before: Hillside) {
  require field < before.fields.size and before.water.shares[field].source == :field(above)
  require has_stayed(above, hillside, before)
  require is_on_same_ground(before.fields[above], hillside.ground, before.ground)
  claim is_fed_as_before(field, hillside, before)

  levels_as_before(above, hillside, before)
  owns_its_cells(above, before)
  if hillside.owners[before.fields[above].inlet.to] is some(kept) {
    levels_as_before(kept, hillside, hillside)
    owns_its_cells(kept, hillside)
    prove hillside.owners[before.fields[field].inlet.from] == kept
    spring_is_found(hillside.water.shares[kept].spring, hillside)
  }
}

pub spec fn mean_height(cells: [Cell], ground: [Height]) -> Int {
  cells.sum(cell => ground[cell]) / cells.size
}

// On the same ground a field gets the same level, and its walls hold.
pub proof fn levels_as_before(field: Size, after: Hillside, before: Hillside) {
  require field < before.fields.size
  require is_on_same_ground(before.fields[field], after.ground, before.ground)

  terrace = before.fields[field].terrace
  claim mean_height(terrace.cells(), after.ground) == terrace.level
  claim every cell in terrace.cells() { can_hold(terrace.level, cell, after.ground) }

  prove every cell in terrace.cells() {
    before.owners[cell] == field and can_hold(terrace.level, cell, before.ground)
  }

  prove every k, patch in terrace.patches {
    terrace.cells()[k] == patch.cell and after.ground[patch.cell] == patch.before
  }

  prove terrace.cells().sum(cell => after.ground[cell])
    == terrace.patches.sum(patch => patch.before)
}
