// The colors of the mountainside: grass, walls, rice, and water that mirrors the sky.
import shading {
  Rgb, Vec2, abs, exp, fract, mix, noise, rgb, saturate, sin, smoothstep, sqrt, vec2, vec3,
}
import ./camera { lift, tilt }
import ./chain
import ./light { Light, horizon }
import ./plan { Footing, Plan, batter }
import ./rice { Crop }
import ./sky { billows }
import ./terrain { Paddy, Terrain }

// The path along the top of a wall is this wide, in meters.
const rim_width: F32 = 0.36

const fresh_earth = rgb(0.36, 0.17, 0.07)

// A point on the land: where it is on the map and in the picture, and how much a pixel covers.
pub data Point { place: Vec2, spot: Vec2, pixel_size: F32 }

pub fn color(point: Point, plan: Plan, terrain: Terrain, light: Light) -> Rgb {
  (place, footing) = (point.place, plan.footing_at(point.place))
  (paddy, facing) = (terrain.paddy(footing.paddy), terrain.paddy(footing.facing))
  (age, facing_age) = (paddy.age_at(place, light.time), facing.age_at(place, light.time))
  grass = grass_color(place, footing.slope)
  flat = light.on_slope(Vec2.zero(), place)

  // An edge fades over one pixel. A wall is steep, so a pixel covers much less of the map there.
  blur = point.pixel_size / tilt * 0.6
  rim = max(
    smoothstep(batter + rim_width + blur, batter + rim_width - blur, footing.uphill)
      * smoothstep(-batter, 0, footing.uphill) * smoothstep(0.1, 0.3, footing.drop),
    smoothstep(0.82 - blur, 0.86, footing.seam),
  )
  floor = (fresh_earth * flat).mix(
    field_color(point, footing, paddy, plan, light),
    paddy.flooded_share(place, light.time),
  )
  terraced = lit_up(floor, paddy, light).mix(overgrown(grass * 1.5, age) * flat, rim)
  top = (grass * light.on_slope(footing.slope, place)).mix(
    terraced,
    paddy.dug_share(place, light.time),
  )

  newest = max(age, facing_age)
  wall = smoothstep(batter + blur * 0.5, batter - blur * 0.2, abs(footing.uphill))
    * saturate(newest / 0.35)
  top.mix(wall_color(place, footing, overgrown(grass, newest), light), wall)
}

// A field in the chain flashes as the light arrives, and then glows. The touched one is brightest.
fn lit_up(color: Rgb, paddy: Paddy, light: Light) -> Rgb {
  since = light.time - paddy.lit_at
  if since < 0 { return color }
  strength: F32 = if paddy.is_touched { 3.4 + sin(since * 3) * 0.7 } else { 1.1 }
  color.mix(color * 0.3 + chain.glow * (strength + exp(-since * 4) * 2), saturate(since * 8))
}

fn grass_color(place: Vec2, slope: Vec2) -> Rgb {
  lush =
    rgb(0.045, 0.13, 0.035).mix(rgb(0.17, 0.23, 0.05), smoothstep(0.25, 0.75, billows(place / 26)))
  tufts = 0.78 + noise(place * vec2(1.1, 1.5)) * 0.26 + noise(place * 3.7) * 0.18
  rock = smoothstep(0.85, 1.3, slope.length() + (noise(place * 0.4) - 0.5) * 0.5)
  lush.mix(rgb(0.17, 0.15, 0.13), rock) * tufts
}

// New earthworks are bare, and then the grass takes them.
fn overgrown(grass: Rgb, age: F32) -> Rgb { fresh_earth.mix(grass, smoothstep(1, 9, age)) }

// A wall faces straight downhill, and is darkest at its foot.
fn wall_color(place: Vec2, footing: Footing, cover: Rgb, light: Light) -> Rgb {
  up = saturate(0.5 + footing.uphill / (2 * batter))
  streaks = noise(vec2(place.x * 2.2, place.y * 0.8 + up))
  bank = rgb(0.1, 0.06, 0.035).mix(cover, saturate(up * 0.9 + streaks * 0.7 - 0.15))
  bank * light.on_slope(footing.slope.normalize_or_zero() * 1.6, place) * (0.45 + up * 0.5)
}

fn field_color(point: Point, footing: Footing, paddy: Paddy, plan: Plan, light: Light) -> Rgb {
  (place, crop) = (point.place, Crop.of(paddy, light.time))
  breeze = smoothstep(0.45, 0.8, noise(place / 40 + vec2(light.time * -0.12, 0)))
  ripple = (noise(place * vec2(0.9, 3) + vec2(-0.5, 1.1) * light.time) - 0.5) * (0.25 + breeze)

  // The wall behind a field shades it, and so does the mountain where it slopes away from the sun.
  behind = plan.height_at(place - vec2(0, 0.7 + ripple * 0.3)) - paddy.level
  openness =
    mix(1, 0.4, smoothstep(0.05, 0.9, behind)) * (1 - footing.slope.x * light.toward_lamp.x * 0.7)

  lit = light.on_slope(footing.slope * 0.5, place)
  water = (silt(paddy.whim) * lit).mix(
    mirrored(point.spot, ripple, paddy, light),
    0.55 + fract(paddy.whim * 7) * 0.35,
  )
  water.mix(
    crop.color(place, paddy.whim, light.time) * lit,
    crop.cover_at(place, abs(footing.uphill)),
  ) * openness
}

// Far fields mirror the glow at the horizon, and near ones the sky overhead.
fn mirrored(spot: Vec2, ripple: F32, paddy: Paddy, light: Light) -> Rgb {
  up = max(spot.y + 10, 0) * 0.62 + paddy.whim * 16 + ripple * 3
  seen = sky.color(vec2(spot.x + ripple * 2, horizon - up), light)

  // Water deepens the colors that it reflects.
  seen * (seen / ((seen.r + seen.g + seen.b) / 3 + 0.001)).map(sqrt)
}

// Some water is green and some muddy, and a few fields are red with water fern.
fn silt(whim: F32) -> Rgb {
  rgb(0.02, 0.1, 0.11)
    .mix(rgb(0.17, 0.12, 0.04), fract(whim * 31))
    .mix(rgb(0.5, 0.09, 0.04), smoothstep(0.07, 0.04, whim))
}
