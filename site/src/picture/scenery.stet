// The things that stand on the mountain.
import graphics { Fragment }
import shading { Quad, Rgba, Vec2, smoothstep, vec2 }
import ./camera { project }
import ./mist
import ./springs
import ./terrain { Terrain }
import ./trees
import ./weather { Conditions }

pub type Kind = broadleaf | blossom | fir | spring

// `size` is its height in meters, and `whim` is a random number that's its own. It appears at the
// time `from`.
pub data Piece { kind: Kind, place: Vec2, height: F32, size: F32, whim: F32, from: F32 = -1e9 }

// A piece grows as it comes, and shrinks away if the builders of a field come for its ground.
pub fn Piece.quad(self, terrain: Terrain, time: F32) -> Quad {
  time_left = -terrain.paddy_at(@place).age_at(@place, time)
  half = @size / 2 * smoothstep(0, 1, time - @from) * smoothstep(0, 0.5, time_left)
  Quad.square(project(@place, @height) - vec2(0, half * 0.9), half)
}

pub fn Piece.color_at(self, pixel: Fragment, here: Conditions, pixel_size: F32) -> Rgba {
  // Its own coordinates run from -1 to 1, with y down.
  (at, blur) = (pixel.uv * 2 - 1, pixel_size * 1.5 / @size)
  color = match @kind {
    :broadleaf | :blossom | :fir => trees.color_at(self, at, blur, here.light)
    :spring => springs.color_at(at, blur, here.light)
  }

  sunk = mist.sunk_share(@place, @height + @size * 0.3 * (1 - at.y), here.mist)
  mist.through_haze(color.rgb(), @place, here.light).with_alpha(color.a * (1 - sunk))
}
