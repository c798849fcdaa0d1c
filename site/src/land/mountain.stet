// The shape of a mountain before anyone has worked on it.
import shading { Vec2, exp, mix, noise, random, sin, smoothstep, vec2 }
import ../rules/grid { Height }
import ./places { center_of, height_of, map_size }

// The row that the ridge runs along, give or take its wanderings.
const ridge_row: F32 = 40

// Each seed has a mountain of its own.
pub fn ground(seed: Int) -> List<Height> {
  List.filled_by(grid.cell_count, cell => height_of(altitude(center_of(cell), seed)))
}

// A place on the mountain's face, a little below the summit.
pub fn shoulder(seed: Int) -> Vec2 { vec2(summit_column(seed), ridge_row + 36) }

fn summit_column(seed: Int) -> F32 { map_size.x * (0.32 + random(seed) * 0.36) }

fn altitude(place: Vec2, seed: Int) -> F32 {
  own = place + vec2(random(seed +% 101), random(seed +% 202)) * 4000
  bent = own + (vec2(noise(own / 70), noise(own / 70 + 31)) - 0.5) * 44

  // `descent` goes from 0 at the ridge to 1 at the foot. Spurs and gullies push it back and forth.
  spurs = (noise(bent / vec2(58, 170)) - 0.5) * 64 + (noise(bent / vec2(25, 60)) - 0.5) * 15
  from_ridge = place.y - ridge_row
  descent = (from_ridge + spurs * smoothstep(-30, 70, from_ridge)) / (map_size.y - ridge_row)

  // The slope eases into benches and steepens between them.
  benches = sin(descent * 14 + noise(own / 110) * 7) * 0.047
  front = 1 - descent - benches * smoothstep(0.05, 0.3, descent)
  back = 1 + descent * 1.6

  summit = exp(-((place.x - summit_column(seed)) / 125).powi(2))
  crest = 33 + summit * 42 + noise(own / 48) * 5
  14
    + rounded_min(front, back) * mix(crest, 56, smoothstep(0.1, 1, descent))
    + noise(bent / 13) * 0.55
}

// The lesser of two numbers, without a crease where they cross.
fn rounded_min(a: F32, b: F32) -> F32 { (a + b - ((a - b).powi(2) + 0.012).sqrt()) / 2 }

test "a mountain is highest at the back, and never touches the limits of height" {
  heights = ground(3)
  (top, foot) =
    (heights[places.cell_near(shoulder(3))], heights[grid.cell_count - grid.columns / 2])
  expect top > foot + 40_000
  expect heights.all(height => 0 < height < grid.max_height)
}
