// The sky, with its sun, moon, stars and clouds.
import shading {
  Rgb, Rgba, Vec2, exp, floor, gray, noise, random, rgb, saturate, sin, smoothstep, vec2,
}
import ./light { Light, horizon }

// Noise at four scales, from 0 to 1. Rotating by a long vector also scales, and hides the grid.
pub fn billows(at: Vec2) -> F32 {
  noise(at) * 0.52
    + noise(at.rotate(vec2(1.9, 0.9))) * 0.27
    + noise(at.rotate(vec2(3.1, -3.3))) * 0.14
    + noise(at.rotate(vec2(8.7, 4.2))) * 0.07
}

// The color of clear air, which is also what far things fade to.
pub fn air(spot: Vec2, light: Light) -> Rgb {
  up = horizon - spot.y
  colors = light.colors
  from_lamp = ((spot - light.lamp) * vec2(0.55, 1)).length()

  // The glow dies down before the sun and the moon change places.
  is_up = smoothstep(horizon + 13, horizon + 2, light.lamp.y)
  glow = colors.glow * ((exp(-from_lamp / 42) * 0.5 + exp(-from_lamp / 9) * 0.7) * is_up)
  colors.low.mix(colors.middle, smoothstep(-6, 44, up)).mix(colors.zenith, smoothstep(22, 105, up))
    + glow
}

// The sky without its clouds.
pub fn clear(spot: Vec2, light: Light) -> Rgb {
  air(spot, light) + lamp(spot, light) + stars(spot, light)
}

fn lamp(spot: Vec2, light: Light) -> Rgb {
  offset = spot - light.lamp
  disc = smoothstep(4.6, 4.1, offset.length()) * smoothstep(horizon + 8, horizon, light.lamp.y)
  if not light.is_moon { return (light.colors.glow + 0.5) * (disc * 5) }
  rgb(1.7, 1.8, 1.9) * (disc * (1 - smoothstep(0.4, 0.7, noise(offset * 0.5 + 7)) * 0.45))
}

// The sky is ruled into squares, and a few of them have a star somewhere inside.
fn stars(spot: Vec2, light: Light) -> Rgb {
  square = (spot / 4).map(floor)
  seed = (square.x + square.y * 211).to_int_clamped(-100_000, 100_000) * 3
  star = (square + 0.2 + vec2(random(seed), random(seed + 1)) * 0.6) * 4
  twinkle = 0.75 + sin(light.time * 2 + random(seed) * 60) * 0.25
  gray(
    smoothstep(0.42, 0.05, (spot - star).length()) * random(seed + 2).powi(9) * twinkle
      * light.night * 2
  )
}

// The color is scaled by its alpha.
pub fn clouds(spot: Vec2, light: Light) -> Rgba {
  // The clouds lie on a ceiling, so they crowd together toward the horizon.
  up = max(horizon - spot.y, 0)
  on_ceiling = vec2(
    (spot.x - 192) / (up + 70) * 2.1 + light.time * 0.022,
    520 / (up + 44) + light.time * 0.008,
  )
  thickness = billows(on_ceiling)
  cover = 0.53 - sin(light.time * 0.031) * 0.06
  density = smoothstep(cover - 0.04, cover + 0.17, thickness) * smoothstep(0, 16, up)

  // A cloud is bright where it thins toward the horizon, and brightest near the sun.
  edge = saturate(0.55 + (thickness - billows(on_ceiling + vec2(0, 0.16))) * 4.5)
  shaded = light.colors.zenith.mix(light.colors.middle, 0.6) * 0.7 + light.colors.rays * 0.14
  lit = light.colors.low * 0.75
    + light.colors.rays * 0.45
    + light.colors.glow * (exp(-(spot - light.lamp).length() / 70) * 0.9)
  shaded.mix(lit, edge).opaque() * (density * 0.92)
}
