// The things that stand on the mountain.
import graphics { Fragment }
import shading { Quad, Rgba, Vec2, smoothstep, vec2 }
import ./camera { project }
import ./figures
import ./light { Light }
import ./mist
import ./terrain { Terrain }
import ./trees
import ./weather { Conditions }

pub type Kind = broadleaf | blossom | fir | house | hut | farmer

// `size` is its height in meters, and `whim` is a random number that's its own. It appears at the
// time `from`.
pub data Piece { kind: Kind, place: Vec2, height: F32, size: F32, whim: F32, from: F32 = -1e9 }

// A piece grows as it comes. A tree or a house shrinks away if the builders of a field come for its
// ground.
pub fn Piece.quad(self, terrain: Terrain, time: F32) -> Quad {
  gives_way = @kind is :broadleaf | :blossom | :fir | :house
  time_left: F32 = if gives_way { -terrain.paddy_at(@place).age_at(@place, time) } else { 1 }
  half = @size / 2 * smoothstep(0, 1, time - @from) * smoothstep(0, 0.5, time_left)
  standing_on(project(@place, @height), half)
}

pub fn Piece.color_at(self, pixel: Fragment, here: Conditions, pixel_size: F32) -> Rgba {
  // Its own coordinates run from -1 to 1, with y down.
  (at, blur) = (pixel.uv * 2 - 1, pixel_size * 1.5 / @size)
  color = match @kind {
    :broadleaf | :blossom | :fir => trees.color_at(self, at, blur, here.light)
    :house | :hut => figures.house(at, @whim, blur, here.light)
    :farmer => figures.farmer(at, @whim, blur, here.light)
  }

  seen = settled(color, at, @place, here.light)
  sunk = mist.sunk_share(@place, @height + @size * 0.3 * (1 - at.y), here.mist)
  seen.rgb().with_alpha(seen.a * (1 - sunk))
}

// The square that something is cut from, when its foot is at this spot.
pub fn standing_on(foot: Vec2, half: F32) -> Quad { Quad.square(foot - vec2(0, half * 0.9), half) }

// A patch of shadow at its foot settles it on the ground, and haze sets it at its distance.
pub fn settled(color: Rgba, at: Vec2, place: Vec2, light: Light) -> Rgba {
  shadow = smoothstep(1, 0.5, ((at - vec2(0, 0.84)) / vec2(0.9, 0.16)).length()) * 0.45
  alpha = color.a + shadow * (1 - color.a)
  mist.through_haze(color.rgb() * (color.a / max(alpha, 0.001)), place, light).with_alpha(alpha)
}
