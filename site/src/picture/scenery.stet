// The things that stand on the mountain.
import graphics { Fragment }
import shading { Quad, Rgba, Vec2, smoothstep, vec2 }
import ../land/estate { Estate }
import ./camera { project }
import ./mist
import ./springs
import ./trees
import ./weather { Conditions }

// No tree grows this close to a spring, in meters.
const clearing_radius: F32 = 11

pub type Kind = broadleaf | blossom | fir | spring

// `size` is its height in meters, and `whim` is a random number that's its own. It's there from the
// time `from` to the time `until`.
pub data Piece {
  kind: Kind,
  place: Vec2,
  height: F32,
  size: F32,
  whim: F32,
  from: F32 = -1e9,
  until: F32 = 1e9,
}

// They're in order from far to near.
pub fn on(estate: Estate) -> List<Piece> {
  pools = springs.on(estate)
  woods = trees.on(estate)
    .filter(tree => pools.all(spring => (spring.place - tree.place).length() > clearing_radius))
  (woods + pools).sorted_by(piece => piece.place.y)
}

// A piece grows as it comes, and shrinks as it goes.
pub fn Piece.quad(self, time: F32) -> Quad {
  half = @size / 2 * smoothstep(0, 1, time - @from) * smoothstep(0, 0.5, @until - time)
  Quad.square(project(@place, @height) - vec2(0, half * 0.9), half)
}

pub fn Piece.color_at(self, pixel: Fragment, here: Conditions, pixel_size: F32) -> Rgba {
  // Its own coordinates run from -1 to 1, with y down.
  (at, blur) = (pixel.uv * 2 - 1, pixel_size * 1.5 / @size)
  color = match @kind {
    :broadleaf | :blossom | :fir => trees.color_at(self, at, blur, here.light)
    :spring => springs.color_at(at, blur, here.light)
  }

  sunk = mist.sunk_share(@place, @height + @size * 0.3 * (1 - at.y), here.mist)
  mist.through_haze(color.rgb(), @place, here.light).with_alpha(color.a * (1 - sunk))
}
