// A spring is a bright pool in a ring of stones, with a red banner to mark it from afar.
import shading { Rgba, Vec2, abs, noise, rgb, sin, smoothstep, vec2 }
import ../land/estate { Estate }
import ../land/places { center_of, meters }
import ../rules/grid { Cell }
import ../rules/hillside { Hillside }
import ./camera { height_for, lift, project, tilt, within_picture }
import ./light { Light }
import ./scenery { Piece }

// The spot where a spring is drawn. The map reaches a little beyond the picture, so a spring out
// there is brought in until its pool and banner show.
pub fn spot_of(spring: Cell, hillside: Hillside) -> Vec2 {
  spot = project(center_of(spring), meters(hillside.ground[spring]))
  within_picture(spot, vec2(2, 11), vec2(2, 0))
}

pub fn on(estate: Estate) -> List<Piece> {
  estate.hillside.springs.map(cell => {
    // One that's brought down the picture comes forward, so as not to sink into the ground.
    spot = spot_of(cell, estate.hillside)
    row = max(center_of(cell).y, (spot.y + meters(estate.hillside.ground[cell]) * lift) / tilt)

    // It's set a little behind its cell, so that the pool ends where the spillway begins.
    Piece {
      kind: :spring,
      place: vec2(spot.x, row - 0.6),
      height: height_for(spot, row),
      size: 11,
      whim: 0,
    }
  })
}

pub fn color_at(at: Vec2, blur: F32, light: Light) -> Rgba {
  lit = light.ambient() + light.colors.rays * 0.7
  from_middle = ((at - vec2(0, 0.72)) * vec2(1, 2.1)).length()
  lumps = noise(at * 13)
  stones = smoothstep(blur, -blur, from_middle - 0.48 - lumps * 0.1)
  pool = smoothstep(blur, -blur, from_middle - 0.36)
  water = rgb(0.1, 0.62, 0.75) * (1.1 + sin(from_middle * 34 - light.time * 5) * 0.35)
    + smoothstep(0.14, 0, from_middle)

  pole = smoothstep(blur, -blur, max(abs(at.x + 0.3) - 0.018, abs(at.y + 0.2) - 0.75))
  along = (at.x + 0.3) / 0.75
  flutter = sin(along * 7 - light.time * 5) * along * 0.06
  banner = smoothstep(blur, -blur, max(abs(at.y + 0.72 + flutter) - 0.2 * (1 - along), -along))

  (rgb(0.34, 0.31, 0.27) * (0.5 + lumps) * lit)
    .mix(water, pool)
    .mix(rgb(0.85, 0.07, 0.03) * (lit + 0.15), banner)
    .with_alpha(max(stones, max(pole, banner)))
}
