// Turns the scene's light, which can be far brighter than a screen, into the picture that's shown.
import graphics { Frame, Texture }
import shading {
  Rgb, Rgba, black, direction, exp, gray, noise, smoothstep, sqrt, transparent, vec2,
}

const glow_samples = 24

// Turning by this much each time spreads samples evenly around a point.
const golden_angle: F32 = 2.4

pub fn develop(take frame: Frame, scene: Texture, exposure: F32) {
  spread = vec2(F32(frame.height) / F32(frame.width), 1) * 0.035
  glow = frame.render_to_texture(256, 160, transparent, (edit pass) => pass.fill(pixel => {
    var sum = black
    for k in 0..glow_samples {
      offset = direction(F32(k) * golden_angle) * (F32(k) / F32(glow_samples))
      sum += highlights(scene.sample(pixel.uv + offset * spread))
    }

    sum / F32(glow_samples)
  }))

  frame.render_to_screen(black, (edit pass) => pass.fill(pixel => {
    vignette = 1.05 - (pixel.uv - 0.5).length_squared() * 0.45
    light =
      (scene.sample(pixel.uv).rgb() + glow.sample(pixel.uv).rgb() * 0.3) * (vignette * exposure)
    light.map(film_curve)
  }))
}

fn highlights(color: Rgba) -> Rgb {
  color.rgb().min(gray(3)) * smoothstep(1.2, 4, color.r + color.g + color.b)
}

// Deepens the shadows a little, and lets bright colors fade gently to white.
fn film_curve(amount: F32) -> F32 { (1 - exp(max(amount, 0) * -1.8)).pow(1.35) }
