// A village grows by each spring as its fields do. Its people put up huts in the larger fields, and
// wade in others.
import shading { Vec2, random, vec2 }
import ../land/estate { Estate }
import ../land/places { cell_near, center_of, meters }
import ../rules/grid { Cell }
import ../rules/hillside { Hillside }
import ./relief
import ./scenery { Piece }

const fields_a_house = 9

// Where each house stands, in meters from the spring, in the order that they're built.
const lots = [
  vec2(9, -3), vec2(-9, -4), vec2(3, -10), vec2(17, -6), vec2(-17, -7), vec2(-6, -13),
  vec2(11, -14), vec2(24, -3), vec2(-24, -3), vec2(-14, -16), vec2(2, -19), vec2(20, -15),
]

// Whether a place is kept clear of trees for a village.
pub fn is_cleared(place: Vec2, springs: [Cell]) -> Bool {
  springs.any(spring => ((place - center_of(spring) + vec2(0, 4)) / vec2(29, 16)).length() < 1)
}

pub fn on(estate: Estate) -> List<Piece> {
  var pieces = List<Piece>()
  for spring in 0..estate.hillside.springs.size { pieces.append(houses(spring, estate)) }
  for field in 0..estate.layouts.size {
    if dweller(field, estate) is some(piece) { pieces.push(piece) }
  }

  pieces
}

fn houses(spring: Size, estate: Estate) -> List<Piece> {
  hillside = estate.hillside
  var built = List<Piece>(), fields = 0
  for field, share in hillside.water.shares {
    if share.spring != spring { continue }
    fields += 1
    if fields % fields_a_house != 0 { continue }
    lot = lots.get(built.size) else break
    place = center_of(hillside.springs[spring]) + lot
    (height, whim) = (relief.ground_at(place, hillside.ground), random(cell_near(place)))
    built.push(Piece {
      kind: :house,
      place,
      height,
      size: 7.4 + whim * 1.6,
      whim,
      from: estate.layouts[field].begun,
    })
  }

  built
}

// The hut or the farmer that a field has, if it has either.
fn dweller(field: Size, estate: Estate) -> Piece? {
  terrace = estate.hillside.fields[field].terrace
  cell = terrace.patches[terrace.area() / 2].cell
  whim = random(cell)
  if terrace.area() < 170 or whim > 0.45 or not is_inside(cell, estate.hillside) { return none }
  Piece {
    kind: if whim < 0.17 { :hut } else { :farmer },
    place: center_of(cell),
    height: meters(terrace.level),
    size: if whim < 0.17 { 5.2 } else { 3.4 },
    whim,
    from: estate.layouts[field].begun + 6,
  }
}

fn is_inside(cell: Cell, hillside: Hillside) -> Bool {
  grid.around(cell).all(other => hillside.owners[other] == hillside.owners[cell])
}
