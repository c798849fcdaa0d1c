// Clouds, mist and wind take many layers of noise, but have no sharp edges. So they're drawn on
// small textures at the start of each frame, for the other shaders to look up.
import graphics { Frame, Texture }
import shading { Camera2d, Rgb, Rgba, Vec2, noise, rgba, smoothstep, transparent, vec2 }
import ../land/places { map_size }
import ./light { Light, horizon }
import ./mist
import ./sky { billows }

// As much of the sky as is ever seen or mirrored.
const whole_sky = Camera2d { top_left: vec2(0, horizon - 125), size: vec2(map_size.x, 125) }

pub type Weather {
  pub readonly light: Light,
  view: Camera2d,
  clouds: Texture,
  valley: Texture,
  overland: Texture,
}

pub fn Weather.draw(edit frame: Frame, view: Camera2d, light: Light) -> Weather {
  (width, height) = (frame.width.ceil_div(2), frame.height.ceil_div(2))
  clouds = frame.render_to_texture(width, height.ceil_div(2), transparent, (edit pass) => {
    pass.camera = whole_sky
    pass.fill_with_alpha(:replace, pixel => sky.clouds(pixel.position_2d(), light))
  })

  valley = frame.render_to_texture(width, height, transparent, (edit pass) => {
    pass.camera = view
    pass.fill_with_alpha(
      :replace,
      pixel => mist.valley(pixel.position_2d(), light, view.size.y / F32(height)),
    )
  })

  overland = frame.render_to_texture(288, 192, transparent, (edit pass) => {
    pass.fill_with_alpha(:replace, pixel => overland_at(pixel.uv * map_size, light.time))
  })

  Weather { light, view, clouds, valley, overland }
}

// The four channels are sunshine, mist, breeze and how dry the grass is.
fn overland_at(place: Vec2, time: F32) -> Rgba {
  rgba(
    0.45 + smoothstep(0.3, 0.55, noise(place / vec2(90, 60) + vec2(time * 0.03, 0))) * 0.55,
    billows(vec2(place.x / 40 - time * 0.04, place.y / 20 + time * 0.012)) - 0.5,
    smoothstep(0.45, 0.8, noise(place / 40 - vec2(time * 0.12, 0))),
    smoothstep(0.25, 0.75, billows(place / 26)),
  )
}

// The weather at one place on the land. Its `light` is dimmed by any cloud overhead.
pub data Conditions { light: Light, mist: F32, breeze: F32, dryness: F32 }

pub fn Weather.at(self, place: Vec2) -> Conditions {
  here = @overland.sample(place / map_size)
  var light = @light
  light.colors.rays *= here.r
  Conditions { light, mist: here.g, breeze: here.b, dryness: here.a }
}

// Everything above the horizon, which is also what the fields mirror.
pub fn Weather.sky_color(self, spot: Vec2) -> Rgb {
  over(@clouds.sample((spot - whole_sky.top_left) / whole_sky.size), sky.clear(spot, @light))
}

// All that's behind the mountain, and below it.
pub fn Weather.backdrop(self, spot: Vec2) -> Rgb {
  over(@valley.sample((spot - @view.top_left) / @view.size), @sky_color(spot))
}

// The layer's color is already scaled by its alpha.
fn over(layer: Rgba, behind: Rgb) -> Rgb { layer.rgb() + behind * (1 - layer.a) }
