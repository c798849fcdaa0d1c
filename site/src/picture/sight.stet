// Which place on the land shows at each pixel. Nearer ground can hide what's behind it.
import graphics { Extent, Fragment, Frame, Texture }
import shading { Camera2d, Vec2, rgb, transparent, vec2 }
import ../land/places { map_size }
import ./camera { project }
import ./plan { Plan }

// Each pixel holds the map's row that shows there, or `no_land`.
pub type Sight { rows: Texture }

const no_land: F32 = -1

// The map is searched in this many bands of rows, which are numbered from the back.
const bands = 64
const band_depth = map_size.y / F32(bands)

pub fn Sight.draw(edit frame: Frame, view: Camera2d, plan: Plan) -> Sight {
  // For each column of pixels and each band, these hold the y of the highest spot that's covered:
  // by that band alone, and then by it or any in front of it.
  tops =
    draw_numbers(edit frame, view, bands, pixel => top_of(pixel.row(), pixel.position_2d().x, plan))
  skylines = draw_numbers(edit frame, view, bands, pixel => skyline_at(pixel, tops))
  Sight {
    rows: draw_numbers(edit frame, view, frame.height, pixel => row_seen(pixel, skylines, plan)),
  }
}

inline fn draw_numbers(
  edit frame: Frame,
  view: Camera2d,
  height: Extent,
  number_at: pure fn(Fragment) -> F32,
) -> Texture {
  frame.render_to_texture(frame.width, height, transparent, format: :r32_float, (edit pass) => {
    pass.camera = view
    pass.fill(pixel => rgb(number_at(pixel), 0, 0))
  })
}

// Ground may be sheer and a cell wide, so every row of the plan's pixels is looked at.
fn rows_a_band(plan: Plan) -> Int { plan.rows() / bands }

fn row_in(band: Int, k: Int, plan: Plan) -> F32 {
  (F32(band) + (F32(k) + 0.5) / F32(rows_a_band(plan))) * band_depth
}

fn top_of(band: Int, x: F32, plan: Plan) -> F32 {
  var top: F32 = 1e9
  for k in 0..rows_a_band(plan) {
    top = min(top, gap_at(row_in(band, k, plan), vec2(x, 0), plan))
  }

  top
}

fn skyline_at(pixel: Fragment, tops: Texture) -> F32 {
  var top: F32 = 1e9
  for band in pixel.row()..bands { top = min(top, tops.load(pixel.column(), band).r) }
  top
}

// Finds the nearest band that covers a pixel, by halving, and then the nearest row in that band.
fn row_seen(pixel: Fragment, skylines: Texture, plan: Plan) -> F32 {
  spot = pixel.position_2d()
  if skylines.load(pixel.column(), 0).r > spot.y { return no_land }
  var band = 0
  for stride in [32, 16, 8, 4, 2, 1] {
    if skylines.load(pixel.column(), band + stride).r <= spot.y { band += stride }
  }

  var k = rows_a_band(plan) - 1
  while k > 0 and gap_at(row_in(band, k, plan), spot, plan) > 0 { k -= 1 }
  narrow(row_in(band, k, plan), row_in(band, k + 1, plan), spot, plan)
}

// How far below the spot this row of the land is drawn.
fn gap_at(row: F32, spot: Vec2, plan: Plan) -> F32 {
  place = vec2(spot.x, row)
  project(place, plan.height_at(place)).y - spot.y
}

// Finds the row that's drawn at the spot, between one that's above it and one that's below.
fn narrow(above: F32, below: F32, spot: Vec2, plan: Plan) -> F32 {
  var back = above, front = below
  for _ in 0..6 {
    middle = (back + front) / 2
    if gap_at(middle, spot, plan) <= 0 { back = middle } else { front = middle }
  }

  (back + front) / 2
}

pub fn Sight.place_at(self, pixel: Fragment) -> Vec2? {
  row = @rows.load(pixel.column(), pixel.row()).r
  if row < 0 { none } else { vec2(pixel.position_2d().x, row) }
}

// Whether the land at this pixel is in front of something that stands at a place.
pub fn Sight.hides(self, pixel: Fragment, place: Vec2) -> Bool {
  @rows.load(pixel.column(), pixel.row()).r > place.y + 2.5
}
