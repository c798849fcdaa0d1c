// The colors of the mountainside: grass, walls, rice, and water that mirrors the sky.
import shading {
  Rgb, Vec2, abs, exp, fract, mix, noise, rgb, saturate, sin, smoothstep, sqrt, vec2,
}
import ./camera { tilt }
import ./chain
import ./light { horizon }
import ./plan { Footing, batter }
import ./rice { Crop }
import ./shot { Shot }
import ./terrain { Paddy, Terrain }
import ./weather { Conditions, Weather }

// The path along the top of a wall is this wide, in meters.
const rim_width: F32 = 0.36

const fresh_earth = rgb(0.36, 0.17, 0.07)

// All that's known of the land at one pixel. `paddy` is the field that it's in.
data Point { place: Vec2, spot: Vec2, footing: Footing, paddy: Paddy, here: Conditions }

pub fn color(place: Vec2, spot: Vec2, terrain: Terrain, shot: Shot) -> Rgb {
  (footing, here) = (shot.plan.footing_at(place), shot.weather.at(place))
  point = Point { place, spot, footing, paddy: terrain.paddy(footing.paddy), here }
  (grass, time) = (grass_color(point), here.light.time)

  // An edge fades over one pixel. A wall is steep, so a pixel covers much less of the map there.
  blur = shot.pixel_size / tilt * 0.6
  wild = grass * here.light.on_slope(footing.slope)
  top = wild.mix(terrace_color(point, grass, blur, shot), point.paddy.dug_share(place, time))

  wall_age = max(point.paddy.age_at(place, time), terrain.paddy(footing.facing).age_at(place, time))
  wall = smoothstep(batter + blur * 0.5, batter - blur * 0.2, abs(footing.uphill))
  top.mix(wall_color(point, overgrown(grass, wall_age)), wall * saturate(wall_age / 0.35))
}

// A terrace has a grassy rim along its front and across its ends.
fn terrace_color(point: Point, grass: Rgb, blur: F32, shot: Shot) -> Rgb {
  Point { place, footing, paddy, here, .. } = point
  (flat, time) = (here.light.on_slope(Vec2.zero()), here.light.time)
  front = smoothstep(blur, -blur, footing.uphill - batter - rim_width)
    * smoothstep(-batter, 0, footing.uphill) * smoothstep(0.1, 0.3, footing.drop)
  end = smoothstep(0.82 - blur, 0.86, footing.seam)
  floor = (fresh_earth * flat).mix(field_color(point, shot), paddy.flooded_share(place, time))
  rim = overgrown(grass, paddy.age_at(place, time)) * flat
  lit_up(floor, point, time).mix(rim * 0.6, end).mix(rim * 1.4, front)
}

// A field in the chain flashes as the light arrives, and then glows. The touched one is brightest.
fn lit_up(color: Rgb, point: Point, time: F32) -> Rgb {
  since = time - point.paddy.lit_at
  if since < 0 { return color }
  strength: F32 = if point.paddy.is_touched { 3 + sin(since * 3) * 0.6 } else { 0.95 }
  shimmer = 0.7
    + noise(point.place * vec2(0.35, 0.9) - time * 0.8) * 0.35
    + exp(-abs(point.footing.uphill)) * 0.7
  color.mix(
    color * 0.3 + chain.glow * (strength * shimmer + exp(-since * 4) * 2),
    saturate(since * 8),
  )
}

fn grass_color(point: Point) -> Rgb {
  grass = rgb(0.045, 0.13, 0.035).mix(rgb(0.17, 0.23, 0.05), point.here.dryness)
  (clumps, blades) = (noise(point.place * vec2(0.8, 1.2)), noise(point.place * 3.7))
  rock = smoothstep(0.95, 1.3, point.footing.slope.length() + (clumps - 0.5) * 0.5)
  grass.mix(rgb(0.15, 0.15, 0.12), rock) * (0.78 + clumps * 0.26 + blades * 0.18)
}

// New earthworks are bare, and then the grass takes them.
fn overgrown(grass: Rgb, age: F32) -> Rgb { fresh_earth.mix(grass, smoothstep(1, 9, age)) }

// A wall faces straight downhill, and is darkest at its foot.
fn wall_color(point: Point, cover: Rgb) -> Rgb {
  up = saturate(0.5 + point.footing.uphill / (2 * batter))
  streaks = noise(point.place * vec2(2.2, 0.8) + vec2(0, up))
  bank = rgb(0.1, 0.06, 0.035).mix(cover, saturate(up * 0.9 + streaks * 0.7 - 0.15))
  bank * point.here.light.on_slope(point.footing.slope.normalize_or_zero() * 1.6)
    * (0.45 + up * 0.5)
}

fn field_color(point: Point, shot: Shot) -> Rgb {
  Point { place, footing, paddy, here, .. } = point
  (light, crop) = (here.light, Crop.of(paddy, here.light.time))
  ripple = (noise(place * vec2(0.9, 3) + vec2(-0.5, 1.1) * light.time) - 0.5) * (0.25 + here.breeze)

  // The wall behind a field shades it, and so does the mountain where it slopes away from the sun.
  behind = shot.plan.height_at(place - vec2(0, 0.7 + ripple * 0.3)) - paddy.level
  openness =
    mix(1, 0.4, smoothstep(0.05, 0.9, behind)) * (1 - footing.slope.x * light.toward_lamp.x * 0.7)

  lit = light.on_slope(footing.slope * 0.5)
  gloss = 0.55 + fract(paddy.whim * 7) * 0.35
  water = (silt(paddy.whim) * lit).mix(mirrored(point, ripple, shot.weather), gloss)
  plants = crop.color(place, abs(footing.uphill), paddy.whim, light.time) * lit
  water.mix(plants, crop.cover_at(place, abs(footing.uphill))) * openness
}

// Far fields mirror the glow at the horizon, and near ones the sky overhead.
fn mirrored(point: Point, ripple: F32, weather: Weather) -> Rgb {
  up = max(point.spot.y + 10, 0) * 0.62 + point.paddy.whim * 16 + ripple * 3
  seen = weather.sky_color(vec2(point.spot.x + ripple * 2, horizon - up))

  // Water deepens the colors that it reflects.
  seen * (seen / ((seen.r + seen.g + seen.b) / 3 + 0.001)).map(sqrt)
}

// Some water is green and some muddy, and a few fields are red with water fern.
fn silt(whim: F32) -> Rgb {
  rgb(0.02, 0.1, 0.11)
    .mix(rgb(0.17, 0.12, 0.04), fract(whim * 31))
    .mix(rgb(0.5, 0.09, 0.04), smoothstep(0.07, 0.04, whim))
}
