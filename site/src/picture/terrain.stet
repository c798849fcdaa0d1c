// The GPU's copy of the land.
import gpu
import graphics { Grid }
import shading { Vec2, random, saturate, smoothstep }
import ../land/estate { Estate }
import ../land/layout { Layout, flood_delay }
import ../land/places { meters }
import ../rules/grid { cell_count, columns, rows }
import ../world { LitChain }
import ./chain

pub data Ground { height: F32, contour: F32 }

// What the shaders need to know of a field. `whim` is a random number that's its own. It lights
// up at the time `lit_at`, if it's in the chain of the field that was touched.
pub data Paddy {
  level: F32,
  layout: Layout,
  whim: F32,
  lit_at: F32 = 1e9,
  is_touched: Bool = false,
}

// Wild ground belongs to a paddy that's never begun, which saves each shader a special case.
const wild = Paddy {
  level: 0,
  layout: Layout { center: Vec2.zero(), radius: 0, begun: 1e9 },
  whim: 0,
}

// The first paddy is `wild`, and the rest are the fields in order. `owners` has each cell's
// position among them.
pub type Terrain {
  pub readonly ground: Grid<Ground>,
  pub readonly owners: Grid<i32>,
  paddies: gpu.Buffer<Paddy>,
}

// The ground alone, with no fields on it yet.
pub fn Terrain.new(estate: Estate) -> Terrain {
  var ground = Grid.filled(columns, rows, Ground { height: 0, contour: 0 })
  ground.cells = gpu.Buffer.of(List.filled_by(cell_count, cell => Ground {
    height: meters(estate.hillside.ground[cell]),
    contour: estate.survey.contours[cell],
  }))

  Terrain { ground, owners: Grid.filled(columns, rows, i32(0)), paddies: gpu.Buffer.of([wild]) }
}

pub fn Terrain.set_fields(edit self, estate: Estate, lit_chain: LitChain?) {
  hillside = estate.hillside
  times = if lit_chain is some(lit) { chain.lit_fields(lit, hillside) } else { Map() }
  var owners = List.filled(cell_count, i32(0)), paddies: List<Paddy> = [wild]
  for k, field in hillside.fields {
    for patch in field.terrace.patches { owners[patch.cell] = i32(paddies.size) }
    paddies.push(Paddy {
      level: meters(field.terrace.level),
      layout: estate.layouts[k],
      whim: random(field.terrace.patches[0].cell +% 7),
      lit_at: times.get(k) else 1e9,
      is_touched: lit_chain?.field == k,
    })
  }

  @owners.cells = gpu.Buffer.of(owners)
  @paddies = gpu.Buffer.of(paddies)
}

pub fn Terrain.paddy(self, number: i32) -> Paddy { @paddies.items().get(number) else wild }

pub fn Terrain.paddy_at(self, place: Vec2) -> Paddy {
  @paddy(@owners.at(place.x.to_int_clamped(0, columns), place.y.to_int_clamped(0, rows)))
}

// How many seconds ago the builders got to this place. It's negative until they do.
pub fn Paddy.age_at(self, place: Vec2, time: F32) -> F32 { time - @layout.dug_at(place) }

// How far the digging has got at this place, from 0 to 1.
pub fn Paddy.dug_share(self, place: Vec2, time: F32) -> F32 {
  saturate(@age_at(place, time) / 0.35)
}

pub fn Paddy.flooded_share(self, place: Vec2, time: F32) -> F32 {
  smoothstep(flood_delay - 0.15, flood_delay + 0.3, @age_at(place, time))
}
