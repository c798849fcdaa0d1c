// Which place on the land shows at each pixel. Nearer ground can hide what's behind it.
import graphics { Fragment, Frame, Texture }
import shading { Camera2d, Vec2, rgb, transparent, vec2 }
import ../land/places { map_size, meters }
import ../rules/grid { max_height }
import ./camera { lift, project, tilt }
import ./plan { Plan }

// Each pixel holds the map's row that shows there, or `no_land`.
pub type Sight { rows: Texture }

const no_land: F32 = -1

pub fn Sight.draw(edit frame: Frame, view: Camera2d, plan: Plan) -> Sight {
  rows = frame.render_to_texture(
    frame.width,
    frame.height,
    transparent,
    format: :r32_float,
    (edit pass) => {
      pass.camera = view
      pass.fill(pixel => rgb(row_seen(pixel.position_2d(), plan), 0, 0))
    },
  )

  Sight { rows }
}

// Walks back from the front of the map until the land rises to cover the spot. The farther it is
// from doing so, the longer a stride is safe.
fn row_seen(spot: Vec2, plan: Plan) -> F32 {
  var row = min((spot.y + meters(max_height) * lift) / tilt, map_size.y + 60), stride: F32 = 0
  for _ in 0..64 {
    gap = gap_at(row, spot, plan)
    if gap <= 0 { return narrow(row, row + stride, spot, plan) }
    stride = max(gap / (tilt + lift * 1.1), 0.4)
    row -= stride
    if row < 0 { return no_land }
  }

  row
}

// How far below the spot this row of the land is drawn.
fn gap_at(row: F32, spot: Vec2, plan: Plan) -> F32 {
  place = vec2(spot.x, row)
  project(place, plan.height_at(place)).y - spot.y
}

// Finds the row that's drawn at the spot, between one that's above it and one that's below.
fn narrow(above: F32, below: F32, spot: Vec2, plan: Plan) -> F32 {
  var back = above, front = below
  for _ in 0..7 {
    middle = (back + front) / 2
    if gap_at(middle, spot, plan) <= 0 { back = middle } else { front = middle }
  }

  (back + front) / 2
}

pub fn Sight.place_at(self, pixel: Fragment) -> Vec2? {
  row = @rows.load(pixel.column(), pixel.row()).r
  if row < 0 { none } else { vec2(pixel.position_2d().x, row) }
}

// Whether the land at this pixel is in front of something that stands at a place.
pub fn Sight.hides(self, pixel: Fragment, place: Vec2) -> Bool {
  @rows.load(pixel.column(), pixel.row()).r > place.y + 2.5
}
