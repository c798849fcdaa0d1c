// The marks that show what a person is doing: the brush's ring, and the stakes along a route.
import graphics { Fragment }
import shading { Quad, Rgb, Rgba, Vec2, abs, rgb, sin, smoothstep, vec2 }
import ../land/brush { brush_radius }
import ../world { World }
import ./camera { project }
import ./relief
import ./shot { Shot }

const chalk = rgb(1.5, 1.4, 1.1)

// No water, crop or banner is this color.
const dye = rgb(1.7, 0.03, 0.9)
const ink = rgb(0.004, 0.002, 0.008)

// Inside the ring, the contours show where walls would go.
pub fn with_brush(color: Rgb, place: Vec2, brush: Vec2?, shot: Shot) -> Rgb {
  center = brush else return color
  outside = (place - center).length() - brush_radius
  ring = smoothstep(shot.pixel_size * 2.2, shot.pixel_size * 0.6, abs(outside))
  contour = smoothstep(shot.pixel_size * 1.3, 0, abs(shot.plan.footing_at(place).uphill))
  color.mix(chalk, max(ring * 0.7, contour * smoothstep(0, -8, outside) * 0.25))
}

// `foot` is the spot where it stands.
pub data Stake { place: Vec2, foot: Vec2 }

pub fn stakes(world: World, with_waiting: Bool) -> List<Stake> {
  world.estate.stakes_ahead(with_waiting: with_waiting).map(place => Stake {
    place,
    foot: project(place, relief.surface_at(place, world.estate.hillside)),
  })
}

pub fn stake_quad(foot: Vec2) -> Quad { Quad.square(foot - vec2(0, 3.3), 4.4) }

// A pole with a pennant. Its dark edge stands out against pale water, and its dye against the
// night.
pub fn stake_color(pixel: Fragment, shot: Shot) -> Rgba {
  (at, blur) = (pixel.uv * 2 - 1, shot.pixel_size * 0.14)
  flutter = sin(at.x * 5 - shot.time * 6) * at.x * 0.06
  pole = max(abs(at.x) - 0.035, abs(at.y) - 0.76)
  pennant = max(abs(at.y + 0.42 + flutter) - 0.55 * (0.62 - at.x), -at.x)
  outside = min(pole, pennant)
  ink.mix(dye, smoothstep(blur, -blur, outside)).with_alpha(smoothstep(blur, -blur, outside - 0.18))
}
