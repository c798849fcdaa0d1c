// When the ground or the water changes, a new hillside is made, and the old fields are built on it
// again, oldest first. So they meet the same rules as any new field, and no other way of changing a
// hillside has to be proved.
import ../rules/grid { Cell }
import ../rules/hillside { Field, Hillside, Spillway, thirst }

// Builds as many of the fields as can still be watered. Returns their old positions, in their new
// order.
pub fn rebuild(edit hillside: Hillside, fields: [Field], wanted: [Size]) -> List<Size> {
  claim hillside.has_springs_of(old hillside) and hillside.ground == old hillside.ground
  claim hillside.fields.size == old hillside.fields.size + result.size

  var built = List<Size>(), waiting: List<Size> = wanted

  // A field that has lost its source may find another among those that were built after it.
  loop {
    var still_waiting = List<Size>()
    for field in waiting {
      if rebuild_one(edit hillside, fields[field]) {
        built.push(field)
      } else {
        still_waiting.push(field)
      }
    }

    if still_waiting.size == waiting.size { return built }
    waiting = still_waiting
  }
}

fn rebuild_one(edit hillside: Hillside, field: Field) -> Bool {
  inlet = inlet_for(field, hillside) else return false
  hillside.build_piece(field.terrace.cells(), inlet) catch _ { return false }
  true
}

// A field keeps its old spillway if that still has water.
fn inlet_for(field: Field, hillside: Hillside) -> Spillway? {
  if can_feed(field.inlet.from, field, hillside) { return field.inlet }
  for patch in field.terrace.patches {
    for from in grid.around(patch.cell) {
      if can_feed(from, field, hillside) { return Spillway { from, to: patch.cell } }
    }
  }

  none
}

fn can_feed(from: Cell, field: Field, hillside: Hillside) -> Bool {
  hillside.source_at(from) is some(source)
    and hillside.water.level_of(source) > field.terrace.level
    and hillside.water.spare_at(source) >= field.terrace.area() * thirst
}
