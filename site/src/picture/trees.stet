// The woods, which keep to the summit, the steep ground and a few groves.
import shading { Rgb, Rgba, Vec2, abs, fract, noise, random, rgb, saturate, sin, smoothstep, vec2 }
import ../land/places { cell_near, map_size, meters, slope_at }
import ../rules/hillside { Hillside }
import ./light { Light }
import ./relief
import ./scenery { Kind, Piece }
import ./village

// This many places are tried for a tree, from the back of the map to the front.
const tries = 9000

// They're in order from far to near, and include those that fields have replaced.
pub fn on(hillside: Hillside) -> List<Piece> {
  var trees = List<Piece>()
  for k in 0..tries {
    place = vec2(random(k * 4), F32(k) / F32(tries)) * map_size
    height = meters(hillside.ground[cell_near(place)])
    steepness = slope_at(cell_near(place), hillside.ground).length()
    if random(k * 4 + 1) > woodiness(place, height, steepness) { continue }
    if village.is_cleared(place, hillside.springs) { continue }

    (whim, size) = (random(k * 4 + 2), 4.6 + random(k * 4 + 3).powi(2) * 4.4)
    trees.push(Piece {
      kind: kind_of(whim, height),
      place,
      height: relief.ground_at(place, hillside.ground),
      size,
      whim,
    })
  }

  trees
}

// The share of the places like this one that have a tree.
fn woodiness(place: Vec2, height: F32, steepness: F32) -> F32 {
  groves = smoothstep(0.56, 0.8, noise(place / 24 + 50)) * 0.6
  0.025 + groves + smoothstep(58, 74, height) * 0.7 + smoothstep(0.55, 0.8, steepness) * 0.7
}

fn kind_of(whim: F32, height: F32) -> Kind {
  if whim < 0.03 { return :blossom }
  if whim > 1.0 - smoothstep(50, 100, height) * 0.9 { :fir } else { :broadleaf }
}

pub fn color_at(tree: Piece, upright: Vec2, blur: F32, light: Light) -> Rgba {
  sway = sin(light.time * 1.3 + tree.place.x * 0.08 + tree.whim * 3) * 0.03 * (1 - upright.y)
  at = upright + vec2(sway, 0)
  clumps = noise(at * 3.4 + tree.whim * 90) * 0.7 + noise(at * 9 + tree.whim * 50) * 0.3
  outside = if tree.kind == :fir { outside_fir(at, clumps) } else { outside_crown(at, clumps) }
  crown = smoothstep(blur, -blur, outside)
  trunk = smoothstep(blur, -blur, max(abs(at.x) - 0.05, -at.y))

  // The crown is lit as if it were a lumpy hill, and is dark underneath.
  bulge = vec2(-at.x * 1.3, -0.3 - at.y) + (clumps - 0.5)
  lit = light.on_slope(bulge) * (saturate(0.55 - at.y * 0.6) * (0.55 + clumps * 0.9) + 0.12)
  (rgb(0.07, 0.045, 0.03) * light.ambient()).mix(leaf_color(tree) * lit, crown)
    .with_alpha(max(crown, trunk))
}

// These give the distance to the outline, which is negative inside it.
fn outside_crown(at: Vec2, clumps: F32) -> F32 {
  ((at + vec2(0, 0.12)) * vec2(1, 1.15)).length() - 0.5 - clumps * 0.42
}

fn outside_fir(at: Vec2, clumps: F32) -> F32 {
  boughs = fract(at.y * 2.6) * 0.13 + clumps * 0.08
  max(abs(at.x) - (at.y + 0.8) * 0.27 - boughs, abs(at.y + 0.1) - 0.85)
}

fn leaf_color(tree: Piece) -> Rgb {
  shade = fract(tree.whim * 37)
  match tree.kind {
    :blossom => rgb(0.55, 0.19, 0.22).mix(rgb(0.6, 0.36, 0.33), shade)
    :fir => rgb(0.02, 0.085, 0.055).mix(rgb(0.04, 0.13, 0.06), shade)
    else => rgb(0.03, 0.13, 0.04).mix(rgb(0.17, 0.26, 0.04), shade * shade)
  }
}
