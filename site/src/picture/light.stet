// The light at each time of day. Everything is colored by it, so that it all looks like one place.
import math { pi }
import shading { Rgb, Vec2, Vec3, cos, fract, rgb, sin, smoothstep, srgb, vec2, vec3 }

pub const day_seconds = 150.0

// The sun is up for this share of each day, and the moon for the rest.
const daylit: F32 = 0.76

// How far down the picture the horizon is.
pub const horizon: F32 = -18

// The colors of the sky from top to bottom, of the glow around the sun or the moon, and of its
// rays.
pub data Palette { zenith: Rgb, middle: Rgb, low: Rgb, glow: Rgb, rays: Rgb }
pub Palette is vector

const dawn = Palette {
  zenith: srgb(0x3f66ac),
  middle: srgb(0xcf9cb4),
  low: srgb(0xffbd80),
  glow: rgb(1.5, 0.62, 0.3),
  rays: rgb(1.2, 0.7, 0.42),
}

const morning = Palette {
  zenith: srgb(0x4f8fd0),
  middle: srgb(0x8fbfe6),
  low: srgb(0xffdca4),
  glow: rgb(1.2, 0.8, 0.4),
  rays: rgb(1.5, 1.12, 0.66),
}

const noon = Palette {
  zenith: srgb(0x3a80d4),
  middle: srgb(0x7db8ec),
  low: srgb(0xd6ecf6),
  glow: rgb(0.5, 0.48, 0.4),
  rays: rgb(1.3, 1.15, 0.85),
}

const evening = Palette {
  zenith: srgb(0x5578b8),
  middle: srgb(0xe0b89c),
  low: srgb(0xffd488),
  glow: rgb(1.5, 0.8, 0.2),
  rays: rgb(1.6, 0.95, 0.42),
}

const sunset = Palette {
  zenith: srgb(0x39488e),
  middle: srgb(0xd4747a),
  low: srgb(0xff9c52),
  glow: rgb(1.8, 0.45, 0.1),
  rays: rgb(0.9, 0.42, 0.2),
}

const midnight = Palette {
  zenith: srgb(0x101c44),
  middle: srgb(0x223a6c),
  low: srgb(0x3f5888),
  glow: rgb(0.13, 0.19, 0.3),
  rays: rgb(0.08, 0.13, 0.24),
}

// Each palette, with the share of the day that has passed since sunrise when it shows.
const hours: [(F32, Palette); _] = [
  (0, dawn),
  (0.04, dawn),
  (0.15, morning),
  (0.3, noon),
  (0.46, noon),
  (0.62, evening),
  (0.73, sunset),
  (0.76, sunset),
  (0.83, midnight),
  (0.94, midnight),
  (1, dawn),
]

// `lamp` is the spot of the sun by day and of the moon by night, and `toward_lamp` is the way to
// it from the ground, with z up. `night` runs from 0 to 1.
pub data Light {
  time: F32,
  colors: Palette,
  lamp: Vec2,
  toward_lamp: Vec3,
  night: F32,
  is_moon: Bool,
}

// The page opens a little after sunrise.
pub fn Light.new(time: F32) -> Light {
  hour = fract(time / F32(day_seconds) - 0.135)
  is_moon = hour > daylit
  angle = pi * (if is_moon { (hour - daylit) / (1 - daylit) } else { hour / daylit })
  climb: F32 = if is_moon { 66 } else { 125 }

  // The light swings back through the night, so that shadows never jump.
  swing = if is_moon { cos(angle) } else { -cos(angle) }
  Light {
    time,
    colors: palette_at(hour),
    lamp: vec2(192 - cos(angle) * 165, horizon + 13 - sin(angle) * climb),
    toward_lamp: vec3(swing * 0.9, 0.15, 0.35 + sin(angle) * 0.55).normalize_or_zero(),
    night: smoothstep(0.75, 0.83, hour) * smoothstep(1, 0.94, hour),
    is_moon,
  }
}

fn palette_at(hour: F32) -> Palette {
  var colors = dawn
  for k in 1..hours.size {
    colors += (hours[k].1 - colors) * smoothstep(hours[k - 1].0, hours[k].0, hour)
  }

  colors
}

// The light that falls from the whole sky.
pub fn Light.ambient(self) -> Rgb {
  @colors.zenith * 0.85 + @colors.middle * 0.35 + @colors.low * 0.2 + rgb(0.02, 0.06, 0.05)
}

// All the light on ground that has this slope.
pub fn Light.on_slope(self, slope: Vec2) -> Rgb {
  normal = Vec3.of(slope * -1.5, 1).normalize_or_zero()
  @ambient() * (0.55 + normal.z * 0.45) + @colors.rays * max(normal.dot(@toward_lamp), 0)
}

test "the light changes smoothly all day, and from one day to the next" {
  for tenth in 0..1600 {
    (now, soon) = (Light(F32(tenth) / 10), Light(F32(tenth + 1) / 10))
    expect (now.colors.rays.r - soon.colors.rays.r).abs() < 0.02
    expect (now.toward_lamp - soon.toward_lamp).length() < 0.02
  }
}
