// How the village's houses and people look. Each is cut from a square that runs from -1 to 1, with
// y down, and `blur` is about the size of a pixel there.
import shading { Rgba, Vec2, abs, fract, noise, rgb, saturate, sin, smoothstep, step, vec2 }
import ./light { Light }

const lamplight = rgb(5, 2.2, 0.45)

// Earth walls under a steep thatched roof, with windows that are lit from dusk to dawn.
pub fn house(at: Vec2, whim: F32, blur: F32, light: Light) -> Rgba {
  walls = cover(outside_box(at - vec2(0, 0.54), vec2(0.6, 0.34)), blur)
  roof = cover(max(abs(at.x) - 0.26 - (at.y + 0.5) * 0.75, abs(at.y + 0.12) - 0.38), blur)
  window = cover(outside_box(vec2(abs(at.x + 0.13) - 0.2, at.y - 0.55), vec2(0.085, 0.12)), blur)

  // The right-hand end of the house faces a different way from its front.
  facing = vec2(if at.x > 0.3 + min(at.y - 0.2, 0) * 0.25 { -1 } else { 0.35 }, -0.5)
  eaves = 0.45 + smoothstep(0.25, 0.55, at.y) * 0.55
  plaster = rgb(0.62, 0.42, 0.2).mix(rgb(0.7, 0.62, 0.48), fract(whim * 17)) * eaves
  thatch = rgb(0.2, 0.12, 0.055) * (0.75 + noise(at * vec2(16, 3)) * 0.5 - at.y * 0.4)
  lit = plaster.mix(thatch, roof) * light.on_slope(facing)
  pane = rgb(0.02, 0.015, 0.01).mix(lamplight, saturate(light.night * 3 - whim * 2))
  lit.mix(pane, window).with_alpha(max(walls, roof))
}

// Someone in a straw hat, knee deep in the water, who stoops to the work and straightens up.
pub fn farmer(at: Vec2, whim: F32, blur: F32, light: Light) -> Rgba {
  stoop = smoothstep(-0.4, 0.6, sin(light.time * 1.1 + whim * 90))
  head = at - vec2(stoop * 0.4, stoop * 0.35 - 0.28)
  hat = cover(max(abs(head.x) * 0.7 - head.y - 0.36, head.y), blur)
  spine = saturate(0.55 - at.y).powi(2) * stoop * 0.7
  shirt = cover(outside_box(at - vec2(spine, 0.12 + stoop * 0.1), vec2(0.13, 0.26)) - 0.12, blur)
  legs = cover(outside_box(vec2(abs(at.x) - 0.11, at.y - 0.65), vec2(0.075, 0.27)), blur)
  body = max(shirt, legs)
  dye = rgb(0.01, 0.025, 0.11).mix(rgb(0.2, 0.02, 0.015), step(0.5, fract(whim * 41)))
  clothes = rgb(0.015, 0.015, 0.025).mix(dye, shirt)
  (clothes.mix(rgb(0.6, 0.42, 0.14), hat) * light.on_slope(Vec2.zero())).with_alpha(
    max(hat, body) * (1 - light.night)
  )
}

// How much of a pixel is covered, given how far it is outside a shape.
fn cover(outside: F32, blur: F32) -> F32 { smoothstep(blur, -blur, outside) }

fn outside_box(at: Vec2, half: Vec2) -> F32 { max(abs(at.x) - half.x, abs(at.y) - half.y) }
