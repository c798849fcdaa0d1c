// A plan of the land from above, which turns the grid's square cells into flowing curves.
//
// Every wall stands on a contour, between an even tier and an odd one. So the plan has two layers,
// one for the nearest even tier and one for the nearest odd, and the distance to the contour says
// which of them a place is in. That distance blends well between the plan's pixels, so walls stay
// crisp however closely they're seen.
import graphics { Frame, Output, Texture }
import shading { Camera2d, Vec2, abs, floor, mix, modulo, rgba, round, saturate, smoothstep, vec2 }
import ../land/layout { Layout }
import ../land/places { map_size }
import ../rules/grid { columns, rows }
import ./relief { spline }
import ./terrain { Ground, Terrain }

// A wall leans back this far on each side of its contour, in meters.
pub const batter: F32 = 0.24

pub type Plan { heights: Texture, slopes: Texture, paddies: Texture }

pub fn Plan.draw(edit frame: Frame, terrain: Terrain, time: F32, pixel_size: F32) -> Plan {
  // A small window can't show the detail of a finer plan.
  pixels_per_meter = if pixel_size < 0.33 { 3 } else { 2 }
  layers = frame.render_to_textures(
    columns * pixels_per_meter,
    rows * pixels_per_meter,
    [:rgba16_float, :rgba16_float, :rg32_float],
    (edit pass) => {
      pass.camera = Camera2d { top_left: Vec2.zero(), size: map_size }
      pass.fill_with_output(:replace, pixel => plot(pixel.position_2d(), terrain, time))
    },
  )

  Plan { heights: layers[0], slopes: layers[1], paddies: layers[2] }
}

// ## Drawing the plan

fn plot(place: Vec2, terrain: Terrain, time: F32) -> Output {
  lie = lie_at(place, terrain)
  nearest = round(lie.contour)
  is_even_above = modulo(nearest, 2) < 0.5
  even =
    layer_at(place, if is_even_above { nearest } else { nearest - 1 }, lie.height, terrain, time)
  odd = layer_at(
    place,
    if is_even_above { nearest - 1 } else { nearest },
    lie.height,
    terrain,
    time,
  )
  uphill = (lie.contour - nearest) / max(lie.contour_slope.length(), 0.02)

  // These textures keep only three digits, so heights are measured from the nearest whole meter.
  base = round(lie.height)
  Output {
    color: rgba(
      base,
      even.height - base,
      odd.height - base,
      if is_even_above { uphill } else { -uphill },
    ),
    second: rgba(lie.slope.x, lie.slope.y, even.seam, odd.seam),
    third: rgba(F32(even.paddy), F32(odd.paddy), 0, 0),
  }
}

// One of the nine cells around a place, with its weight in a smooth blend of them, and how fast
// that weight changes across the map.
data Neighbor { ground: Ground, paddy: i32, weight: F32, weight_slope: Vec2 }

inline fn neighbor(k: Int, place: Vec2, terrain: Terrain) -> Neighbor {
  corner = place.map(floor) + vec2(F32(k % 3 - 1), F32(k / 3 - 1))
  (across, down) = (spline(place.x - corner.x - 0.5), spline(place.y - corner.y - 0.5))
  (column, row) = (corner.x.to_int_clamped(0, columns), corner.y.to_int_clamped(0, rows))
  Neighbor {
    ground: terrain.ground.at(column, row),
    paddy: terrain.owners.at(column, row),
    weight: across.x * down.x,
    weight_slope: vec2(across.y * down.x, across.x * down.y),
  }
}

// The lie of the original ground.
data Lie {
  height: F32 = 0,
  slope: Vec2 = Vec2.zero(),
  contour: F32 = 0,
  contour_slope: Vec2 = Vec2.zero(),
}

fn lie_at(place: Vec2, terrain: Terrain) -> Lie {
  var lie = Lie {}
  for k in 0..9 {
    near = neighbor(k, place, terrain)
    lie.height += near.ground.height * near.weight
    lie.slope += near.weight_slope * near.ground.height
    lie.contour += near.ground.contour * near.weight
    lie.contour_slope += near.weight_slope * near.ground.contour
  }

  lie
}

// `seam` rises to 1 where two paddies of one tier meet end to end.
data Layer { paddy: i32, height: F32, seam: F32 }

// A paddy, and the weight of the cells around a place that belong to it.
data Vote { paddy: i32 = 0, weight: F32 = 0 }

fn layer_at(place: Vec2, tier: F32, wild_height: F32, terrain: Terrain, time: F32) -> Layer {
  var first = Vote {}, second = Vote {}
  for k in 0..9 {
    near = neighbor(k, place, terrain)
    if floor(near.ground.contour) != tier { continue }
    if first.weight == 0 or near.paddy == first.paddy {
      first = Vote { paddy: near.paddy, weight: first.weight + near.weight }
    } else {
      second = Vote { paddy: near.paddy, weight: second.weight + near.weight }
    }
  }

  // Where two paddies meet, it's the older that set the boundary. Wild ground counts as the newest.
  if terrain.paddy(second.paddy).layout.begun < terrain.paddy(first.paddy).layout.begun {
    (first, second) = (second, first)
  }

  (older, newer) = (terrain.paddy(first.paddy), terrain.paddy(second.paddy))
  share =
    share_of_newer(second.weight / max(first.weight + second.weight, 0.0001), older.layout, place)
  Layer {
    paddy: if share < 0.5 { first.paddy } else { second.paddy },
    height: mix(
      mix(wild_height, older.level, older.dug_share(place, time)),
      mix(wild_height, newer.level, newer.dug_share(place, time)),
      smoothstep(0.3, 0.7, share),
    ),
    seam: 4 * share * (1 - share),
  }
}

// Most fields end on the circle that they were staked out in, which is smoother than their cells.
fn share_of_newer(by_cells: F32, older: Layout, place: Vec2) -> F32 {
  outside = (place - older.center).length() - older.radius
  if by_cells > 0 and abs(outside) < 1.5 { saturate(0.5 + outside * 0.55) } else { by_cells }
}

// ## Reading it

// How many pixels it has from the back of the map to the front.
pub fn Plan.rows(self) -> Int { @heights.height }

pub fn Plan.height_at(self, place: Vec2) -> F32 {
  heights = @heights.sample(place / map_size)
  heights.r + mix(heights.b, heights.g, saturate(0.5 + heights.a / (2 * batter)))
}

// What's at a place. `paddy` is the one that it's in, and `facing` is the one across the nearest
// contour. `uphill` is how far it is above that contour, in meters on the map, and `drop` is the
// height of the wall there.
pub data Footing { paddy: i32, facing: i32, uphill: F32, drop: F32, seam: F32, slope: Vec2 }

pub fn Plan.footing_at(self, place: Vec2) -> Footing {
  (heights, slopes) = (@heights.sample(place / map_size), @slopes.sample(place / map_size))
  pixel = place * (F32(@paddies.width) / map_size.x)
  paddies = @paddies.load(pixel.x.to_int_clamped(0, 9999), pixel.y.to_int_clamped(0, 9999))
  (even, odd) = (paddy_number(paddies.r), paddy_number(paddies.g))
  is_even = heights.a > 0
  Footing {
    paddy: if is_even { even } else { odd },
    facing: if is_even { odd } else { even },
    uphill: if heights.g > heights.b { heights.a } else { -heights.a },
    drop: abs(heights.g - heights.b),
    seam: if is_even { slopes.b } else { slopes.a },
    slope: slopes.rg(),
  }
}

fn paddy_number(channel: F32) -> i32 { i32(channel.to_int_clamped(0, 1_000_000)) }
