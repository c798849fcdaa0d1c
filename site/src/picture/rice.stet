// The rice's year. Each field lies open to the sky, is planted, turns green and then gold, is
// harvested, and is flooded again.
import shading { Rgb, Vec2, fract, noise, rgb, sin, smoothstep, vec2 }
import ./light
import ./terrain { Paddy }

// A year lasts two days. The fields are mirrors for the first, and the rice grows on the second.
const year_seconds = F32(light.day_seconds) * 2

// Each runs from 0 to 1. `cover` is how much of the water is hidden.
pub data Crop { cover: F32, ripeness: F32, harvested: F32 }

// The seasons climb the mountain, and a few farmers keep a calendar of their own.
pub fn Crop.of(paddy: Paddy, time: F32) -> Crop {
  own_calendar = smoothstep(0.84, 1, paddy.whim) * 0.5 + paddy.whim * 0.09
  season = fract(time / year_seconds + own_calendar - paddy.level * 0.0012 + 0.04)

  // A new field is left to settle, whatever the season.
  settled = smoothstep(12, 26, time - paddy.layout.begun)
  Crop {
    cover: smoothstep(0.56, 0.65, season) * smoothstep(0.94, 0.9, season) * settled,
    ripeness: smoothstep(0.72, 0.8, season),
    harvested: smoothstep(0.87, 0.88, season),
  }
}

// Seedlings are set in rows along the contour, and spread until they meet. `from_wall` is in
// meters.
pub fn Crop.cover_at(self, place: Vec2, from_wall: F32) -> F32 {
  clump = (sin(from_wall * 7) * 0.3 + noise(place * 2.6)) * 0.6 + 0.2
  smoothstep(0, 0.7, @cover * 1.75 - clump)
}

pub fn Crop.color(self, place: Vec2, from_wall: F32, whim: F32, time: F32) -> Rgb {
  green = rgb(0.09, 0.25, 0.035).mix(rgb(0.2, 0.32, 0.05), fract(whim * 13))
  gold = rgb(0.5, 0.29, 0.035).mix(rgb(0.42, 0.32, 0.06), fract(whim * 29))

  // Gusts run through the standing rice.
  gust = noise(place / vec2(13, 8) + vec2(time * -0.45, time * 0.1)) * (1 - @harvested)
  stalks = 0.68 + gust * 0.42 + noise(place * vec2(5, 2)) * 0.2 + sin(from_wall * 7) * 0.05
  green.mix(gold, @ripeness).mix(rgb(0.3, 0.19, 0.09), @harvested) * stalks
}
