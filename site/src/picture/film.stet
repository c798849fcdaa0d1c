// Turns the scene's light, which can be far brighter than a screen, into the picture that's shown.
import graphics { Frame, Texture }
import shading { Rgb, Rgba, Vec2, black, direction, exp, gray, smoothstep, transparent, vec2 }

const glow_samples = 24

// Turning by this much each time spreads samples evenly around a point.
const golden_angle: F32 = 2.4

pub fn develop(take frame: Frame, scene: Texture, exposure: F32) {
  // One wide blur would turn a small light into a spray of dots, so a narrow one comes first.
  spread = vec2(F32(frame.height) / F32(frame.width), 1)
  bright = frame.render_to_texture(256, 160, transparent, (edit pass) => {
    pass.fill(pixel => mean_around(pixel.uv, spread * 0.011, uv => highlights(scene.sample(uv))))
  })

  glow = frame.render_to_texture(256, 160, transparent, (edit pass) => {
    pass.fill(pixel => mean_around(pixel.uv, spread * 0.032, uv => bright.sample(uv).rgb()))
  })

  frame.render_to_screen(black, (edit pass) => pass.fill(pixel => {
    vignette = 1.05 - (pixel.uv - 0.5).length_squared() * 0.45
    light =
      (scene.sample(pixel.uv).rgb() + glow.sample(pixel.uv).rgb() * 0.4) * (vignette * exposure)
    light.map(film_curve)
  }))
}

inline fn mean_around(center: Vec2, radius: Vec2, color_at: fn(Vec2) -> Rgb) -> Rgb {
  var sum = black
  for k in 0..glow_samples {
    sum += color_at(
      center + direction(F32(k) * golden_angle) * radius * (F32(k) / F32(glow_samples))
    )
  }

  sum / F32(glow_samples)
}

fn highlights(color: Rgba) -> Rgb {
  color.rgb().min(gray(3)) * smoothstep(1.2, 4, color.r + color.g + color.b)
}

// Deepens the shadows a little, and lets bright colors fade gently to white.
fn film_curve(amount: F32) -> F32 { (1 - exp(max(amount, 0) * -1.8)).pow(1.35) }
