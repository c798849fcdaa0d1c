// A person's work, put by so that it can be brought back. It's plain data with no times in it, and
// only becomes a hillside again by passing the hillside's own rules.
import bytes { Bytes }
import shading { Vec2 }
import ../rules/grid { Cell, Height, are_neighbors, cell_count }
import ../rules/hillside { Hillside, Spillway, is_rising, thirst }
import ../rules/plot { is_one_piece }
import ../rules/terrace { balanced_level }
import ../rules/walls { can_hold }
import ../rules/waterworks { drunk_from }
import ./route { Route }
import ./salvage

part proofs/work

// `spring` is the position of the one that waters it.
pub data FieldRecord { cells: List<Cell>, level: Height, inlet: Spillway, spring: Size }

// The circle that a field was staked out in.
pub data Circle { center: Vec2, radius: F32 }

pub data SiteRecord { inlet: Spillway, spring: Size }

// The next mountain is the one after `seed`, and `flow` is in liters a day. There's a route for
// each spring and a circle for each field. `sites` are those that the builders have yet to try,
// without which they'd stall on all the ones that had come to nothing.
pub data Work is Bytes {
  seed: Int,
  flow: Size,
  ground: List<Height>,
  springs: List<Cell>,
  routes: List<Route>,
  fields: List<FieldRecord>,
  circles: List<Circle>,
  sites: List<SiteRecord>,
}

// How work can be at odds with itself. A field that breaks a rule is a Refusal instead.
pub type Flaw =
  | wrong_ground_size
  | doubled_spring
  | wrong_route_count
  | wrong_circle_count
  | empty_field
  | wrong_level
  | wrong_spring

pub fn FieldRecord.of(hillside: Hillside, field: Size) -> FieldRecord {
  require field < hillside.fields.size
  claim is_recorded(result, field, hillside)

  FieldRecord {
    cells: hillside.fields[field].terrace.cells(),
    level: hillside.fields[field].terrace.level,
    inlet: hillside.fields[field].inlet,
    spring: hillside.water.shares[field].spring,
  }
}

// Whether this has just the ground, springs, flow and fields of a hillside.
pub spec fn Work.describes(self, hillside: Hillside) -> Bool {
  hillside.ground == @ground
    and hillside.springs == @springs
    and hillside.flows_at(@flow)
    and hillside.fields.size == @fields.size
    and every k, field in @fields { is_recorded(field, k, hillside) }
}

spec fn is_recorded(record: FieldRecord, field: Int, hillside: Hillside) -> Bool {
  record.cells == hillside.fields[field].terrace.cells()
    and record.level == hillside.fields[field].terrace.level
    and record.inlet == hillside.fields[field].inlet
    and record.spring == hillside.water.shares[field].spring
}

// Builds every field again, in order. It fails with a Refusal if one breaks a rule, and with a Flaw
// if the work is at odds with itself.
pub fn Work.hillside(self) -> Hillside {
  claim if succeeds { @describes(result) }

  // It never refuses work that was once a hillside.
  claim every before: Hillside {
    if @describes(before) { succeeds }
  }

  if @ground.size != cell_count { fail Flaw.wrong_ground_size }
  var hillside = Hillside(@ground)
  for k, cell in @springs {
    invariant hillside.springs == @springs[..k] and hillside.fields.is_empty()

    if not hillside.is_free(cell) { fail Flaw.doubled_spring }
    hillside.add_spring(cell, @flow)
  }

  prove every before: Hillside {
    if @describes(before) { is_start_of(hillside, before) }
  } by {
    if @describes(before) { bare_is_start(hillside, before, @flow) }
  }

  for k, field in @fields {
    invariant hillside.fields.size == k
    invariant every before: Hillside {
      if @describes(before) { is_start_of(hillside, before) }
    }

    build_again(edit hillside, field)
  }

  hillside
}

fn build_again(edit hillside: Hillside, record: FieldRecord) {
  claim hillside.keeps_fields_of(old hillside) and hillside.has_springs_of(old hillside)
  claim if succeeds {
    hillside.fields.size == old hillside.fields.size + 1
      and is_recorded(record, old hillside.fields.size, hillside)
  }

  claim every whole: Hillside {
    if is_next(record, old hillside, whole) { succeeds and is_start_of(hillside, whole) }
  }

  spec earlier = hillside
  prove every whole: Hillside {
    if is_next(record, earlier, whole) { fits(record, earlier) }
  } by {
    if is_next(record, earlier, whole) { next_fits(record, earlier, whole) }
  }

  if record.cells.is_empty() { fail Flaw.empty_field }
  if balanced_level(record.cells, hillside.ground) != record.level { fail Flaw.wrong_level }

  hillside.build(record.cells, record.inlet)
  proof salvage.levels_as_before(earlier.fields.size, hillside, hillside)
  prove every whole: Hillside {
    if is_next(record, earlier, whole) {
      is_start_of(hillside, whole) and is_recorded(record, earlier.fields.size, hillside)
    }
  } by {
    if is_next(record, earlier, whole) { next_is_as_before(hillside, earlier, whole) }
  }

  if hillside.water.shares.last()?.spring != record.spring { fail Flaw.wrong_spring }
}

// Whether the builders could have made this of some earlier work, with no help.
pub fn Work.has_only_grown_from(self, before: Work) -> Bool {
  if @routes.size != before.routes.size { return false }
  for k, route in @routes {
    if not route.has_only_advanced_from(before.routes[k]) { return false }
  }

  @seed == before.seed
    and @flow == before.flow
    and @ground == before.ground
    and @springs == before.springs
    and @fields.size >= before.fields.size
    and @fields[..before.fields.size] == before.fields
}
