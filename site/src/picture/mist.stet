// The sea of cloud that the mountain stands in, and the far ranges that rise out of it.
import shading { Rgb, Rgba, Vec2, abs, noise, rgb, saturate, smoothstep, transparent, vec2 }
import ./light { Light, horizon }
import ./sky { billows }

// The ranges and the cloud between them. The color is scaled by its alpha.
pub fn valley(spot: Vec2, light: Light, pixel_size: F32) -> Rgba {
  var seen = transparent
  haze = sky.air(vec2(spot.x, horizon - 12), light).mix(light.colors.middle, 0.3)
  sea = cloud_sea(spot, haze, light)
  for k in 0..4 {
    depth = F32(k)
    along = vec2(spot.x / (46 + depth * 14), depth * 7.3)
    jagged = 1 - abs(noise(along * 2.3) * 2 - 1)
    foot = horizon + depth * 12
    crest = foot + 8 + depth - billows(along) * (24 + depth * 5) - jagged * 4
    rock = haze.mix(light.ambient() * rgb(0.2, 0.33, 0.5), 0.34 + depth * 0.19)
    drift = noise(vec2(spot.x / 24 - light.time * 0.04, spot.y / 5 + depth * 5))
    fog = smoothstep(-15, 4, spot.y - foot + (drift - 0.5) * 7)
    seen = seen.mix(rock.mix(sea, fog).opaque(), smoothstep(0, pixel_size, spot.y - crest))
  }

  seen
}

// The billows are lit from above, and grow larger toward the viewer.
fn cloud_sea(spot: Vec2, haze: Rgb, light: Light) -> Rgb {
  nearness = max(spot.y - horizon, 0) + 30
  at = vec2((spot.x - 192) / (nearness * 0.12 + 16) - light.time * 0.04, nearness.sqrt() * 2.2)
  top = saturate(0.55 + (billows(at) - billows(at - vec2(0, 0.3))) * 2.2)
  hollow = light.colors.zenith.mix(haze, 0.45) * 0.8
  haze.mix(hollow.mix(haze * 0.9 + light.colors.rays * 0.2, top), smoothstep(30, 70, nearness))
}

// How far a point has sunk into the cloud, from 0 to 1. It's banked up over the front of the map,
// where only ground that has been raised stands clear of it.
pub fn sunk_share(place: Vec2, height: F32, drift: F32) -> F32 {
  bank = smoothstep(240, 254, place.y + drift * 12) * smoothstep(56, 44, height + drift * 12)
  max(smoothstep(29, 13, height + drift * 24), bank)
}

// The back of the mountain is a little bluer than its front.
pub fn through_haze(color: Rgb, place: Vec2, light: Light) -> Rgb {
  color.mix(light.colors.zenith.mix(light.colors.middle, 0.35), smoothstep(170, 0, place.y) * 0.1)
}
