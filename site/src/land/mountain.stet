// The shape of a mountain before anyone has worked on it.
import shading { Vec2, exp, noise, random, sin, smoothstep, vec2 }
import ../rules/grid { Cell, Height }
import ./places { center_of, height_of, map_size }

// The row where the ridge is highest.
const ridge_row: F32 = 36

// Each seed has a mountain of its own.
pub fn ground(seed: Int) -> List<Height> {
  List.filled_by(grid.cell_count, cell => height_of(altitude(center_of(cell), seed)))
}

// A place on the mountain's face, a little below the summit.
pub fn shoulder(seed: Int) -> Vec2 { vec2(summit_column(seed), ridge_row + 42) }

// The mountain stands in a sea of cloud, which covers low ground and the front of the map.
pub fn is_under_cloud(cell: Cell, ground: [Height]) -> Bool {
  ground[cell] < 16_000 or grid.row_of(cell) >= grid.rows - 9
}

fn summit_column(seed: Int) -> F32 { map_size.x * (0.32 + random(seed) * 0.36) }

fn altitude(place: Vec2, seed: Int) -> F32 {
  own = place + vec2(random(seed +% 101), random(seed +% 202)) * 4000
  bent = own + (vec2(noise(own / 70), noise(own / 70 + 31)) - 0.5) * 50

  // The ridge curves toward the viewer as it falls away on each side of the summit.
  summit = exp(-((place.x - summit_column(seed)) / 135).powi(2))
  ridge = ridge_row + (1 - summit) * 58 + (noise(vec2(own.x / 31, 0)) - 0.5) * 14
  from_ridge = place.y - ridge

  // `descent` goes from 0 at the ridge to 1 at the foot. Spurs and gullies push it back and forth,
  // and it eases into benches with steeper ground between them.
  spurs = (noise(bent / vec2(52, 190)) - 0.5) * 84 + (noise(bent / vec2(21, 70)) - 0.5) * 19
  descent = (from_ridge + spurs * smoothstep(-30, 80, from_ridge)) / (map_size.y - ridge)
  benches = sin(descent * 13 + noise(own / 110) * 8) * 0.052 * smoothstep(0.05, 0.3, descent)
  face = (1 - descent - benches) * (23 + summit * 41)

  // A crag stands on the summit, and behind the ridge is a cliff that's too steep to farm.
  crag = exp(-((place - vec2(summit_column(seed), ridge_row)) / vec2(44, 27)).length_squared())
  cliff = max(-from_ridge, 0) * 1.3
  rounded_max(19 + face + crag * (13 + noise(own / 14) * 8) - cliff, 2) + noise(bent / 12) * 0.6
}

// The greater of two numbers, without a crease where they cross.
fn rounded_max(a: F32, b: F32) -> F32 { (a + b + ((a - b).powi(2) + 4).sqrt()) / 2 }

test "a mountain is highest at the back, and never touches the limits of height" {
  heights = ground(3)
  (top, foot) =
    (heights[places.cell_near(shoulder(3))], heights[grid.cell_count - grid.columns / 2])
  expect top > foot + 25_000
  expect heights.all(height => 0 < height < grid.max_height)
}
