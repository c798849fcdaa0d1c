// The marks that show what a person is doing: the brush's ring, and the stakes along a route.
import graphics { Fragment }
import shading { Quad, Rgb, Rgba, Vec2, abs, rgb, sin, smoothstep, vec2 }
import ../land/brush { brush_radius }
import ../land/places { cell_near, meters }
import ../world { World }
import ./camera { project }
import ./shot { Shot }

const chalk = rgb(1.5, 1.4, 1.1)

// Inside the ring, the contours show where walls would go.
pub fn with_brush(color: Rgb, place: Vec2, brush: Vec2?, shot: Shot) -> Rgb {
  center = brush else return color
  outside = (place - center).length() - brush_radius
  ring = smoothstep(shot.pixel_size * 2.2, shot.pixel_size * 0.6, abs(outside))
  contour = smoothstep(shot.pixel_size * 1.3, 0, abs(shot.plan.footing_at(place).uphill))
  color.mix(chalk, max(ring * 0.7, contour * smoothstep(0, -8, outside) * 0.25))
}

// The spot where each stake stands.
pub fn stakes(world: World, with_waiting: Bool) -> List<Vec2> {
  world.estate.stakes_ahead(with_waiting: with_waiting)
    .map(place => project(place, meters(world.estate.hillside.surface[cell_near(place)])))
}

pub fn stake_quad(foot: Vec2) -> Quad { Quad.square(foot - vec2(0, 2.5), 2.5) }

// A pole with a white pennant.
pub fn stake_color(pixel: Fragment, shot: Shot) -> Rgba {
  (at, blur) = (pixel.uv * 2 - 1, shot.pixel_size * 0.3)
  flutter = sin(at.x * 5 - shot.time * 6) * at.x * 0.08
  outside = min(abs(at.x) - 0.05, max(abs(at.y + 0.6 + flutter) - 0.35 * (1 - at.x), -at.x))
  chalk.with_alpha(smoothstep(blur, -blur, outside))
}
