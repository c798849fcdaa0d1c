// A spring is a bright pool in a ring of stones, with a red banner to mark it from afar.
import graphics { Fragment }
import shading { Quad, Rgba, Vec2, abs, noise, rgb, sin, smoothstep, vec2 }
import ../land/estate { Estate }
import ../land/places { center_of, meters }
import ../rules/grid { Cell }
import ../rules/hillside { Hillside }
import ./camera { height_for, lift, project, tilt, within_picture }
import ./light { Light }
import ./scenery { settled, standing_on }

// It isn't a piece of the scenery, since it has to be found: it never grows, gives way to a field
// or sinks into the cloud.
pub data Spring { place: Vec2, height: F32 }

// The side of its square, in meters.
const size: F32 = 11

// It's set this many meters behind its cell, so that the pool ends where the spillway begins.
const setback: F32 = 0.6

// The middles of the pool and the banner, from -1 at the top of the square to 1 at its bottom.
const pool_y: F32 = 0.72
const banner_y: F32 = -0.72

// The spot where a spring is drawn. The map reaches a little beyond the picture, so a spring out
// there is brought in until its pool and banner show.
fn spot_of(spring: Cell, hillside: Hillside) -> Vec2 {
  spot = project(center_of(spring), meters(hillside.ground[spring]))
  within_picture(spot, vec2(2, 11), vec2(2, 0))
}

pub fn on(estate: Estate) -> List<Spring> {
  estate.hillside.springs.map(cell => {
    // One that's brought down the picture comes forward, so as not to sink into the ground.
    spot = spot_of(cell, estate.hillside)
    row = max(center_of(cell).y, (spot.y + meters(estate.hillside.ground[cell]) * lift) / tilt)
    Spring { place: vec2(spot.x, row - setback), height: height_for(spot, row) }
  })
}

pub fn Spring.quad(self) -> Quad { standing_on(project(@place, @height), size / 2) }

pub fn Spring.color_at(self, pixel: Fragment, light: Light, pixel_size: F32) -> Rgba {
  at = pixel.uv * 2 - 1
  settled(figure(at, pixel_size * 1.5 / size, light), at, @place, light)
}

pub fn figure(at: Vec2, blur: F32, light: Light) -> Rgba {
  lit = light.ambient() + light.colors.rays * 0.7
  from_middle = ((at - vec2(0, pool_y)) * vec2(1, 2.1)).length()
  lumps = noise(at * 13)
  stones = smoothstep(blur, -blur, from_middle - 0.48 - lumps * 0.1)
  pool = smoothstep(blur, -blur, from_middle - 0.36)
  water = rgb(0.1, 0.62, 0.75) * (1.1 + sin(from_middle * 34 - light.time * 5) * 0.35)
    + smoothstep(0.14, 0, from_middle)

  pole = smoothstep(blur, -blur, max(abs(at.x + 0.3) - 0.018, abs(at.y + 0.2) - 0.75))
  along = (at.x + 0.3) / 0.75
  flutter = sin(along * 7 - light.time * 5) * along * 0.06
  banner = smoothstep(blur, -blur, max(abs(at.y - banner_y + flutter) - 0.2 * (1 - along), -along))

  (rgb(0.34, 0.31, 0.27) * (0.5 + lumps) * lit)
    .mix(water, pool)
    .mix(rgb(0.85, 0.07, 0.03) * (lit + 0.15), banner)
    .with_alpha(max(stones, max(pole, banner)))
}

// ## Aiming at one

// A tap is measured from these two targets, which are this far from the spring's spot. A test holds
// them to where the pool and the banner are drawn.
const pool_target = vec2(0, -1.4)
const banner_target = vec2(0, -9.2)

// The banner is the smaller target, so a miss there counts as this many meters wider.
const banner_handicap: F32 = 3

// How far a spot in the picture is from a spring's pool or its banner.
pub fn miss(spot: Vec2, spring: Cell, hillside: Hillside) -> F32 {
  offset = spot - spot_of(spring, hillside)
  min((offset - pool_target).length(), (offset - banner_target).length() + banner_handicap)
}
