// A flock of egrets, which crosses the mountain and comes back by another way. They have no state,
// since the time alone says where each one is.
import graphics { Fragment }
import shading { Quad, Rgba, Vec2, floor, fract, mix, modulo, random, sin, smoothstep, vec2 }
import ./light { Light }

const flock_size = 9
const crossing_seconds: F32 = 46

// `heading` is 1 for flying right and -1 for left, and `beat` is the angle that the wings have
// reached in their cycle.
pub data Egret { spot: Vec2, heading: F32, beat: F32 }

pub fn flock(time: F32) -> List<Egret> {
  crossings = time / crossing_seconds + 0.02
  heading: F32 = if modulo(crossings, 2) < 1 { -1 } else { 1 }
  row = 25 + random(floor(crossings).to_int_clamped()) * 70
  List.filled_by(flock_size, k => {
    // They follow the leader in a loose wedge.
    (rank, side) = (F32((k + 1) / 2), F32(k % 2) * 2 - 1)
    x = 192 + heading * (mix(-205, 245, fract(crossings)) - rank * 7 - random(k) * 4)
    y = row + sin(x / 60) * 13 + side * rank * 2.8 + sin(time * 0.7 + F32(k) * 2) * 0.8
    Egret { spot: vec2(x, y), heading, beat: time * (5.5 + random(k + 9)) + F32(k) }
  })
}

pub fn Egret.quad(self) -> Quad {
  Quad { center: @spot, across: vec2(2.8 * @heading, 0), down: vec2(0, 2.8) }
}

// They roost at night.
pub fn Egret.color_at(self, pixel: Fragment, light: Light, pixel_size: F32) -> Rgba {
  (at, blur, flap) = (pixel.uv * 2 - 1, pixel_size * 0.22, sin(@beat))
  body = min(
    outside_limb(at, vec2(0.05, 0), vec2(0.75, -0.1), 0.14),
    outside_limb(at, vec2(0, 0), vec2(-0.8, 0.08), 0.14),
  )
  near_wing = outside_limb(at, vec2(0.08, 0), vec2(-0.2, flap * 0.85), 0.21)
  far_wing = outside_limb(at, vec2(0.12, 0), vec2(0.25, flap * 0.45 - 0.35), 0.15)
  feathers = (light.ambient() + light.colors.rays * 0.6 + 0.25)
    * (1.25 - smoothstep(-blur, blur, min(body, near_wing)) * 0.6)
  feathers.with_alpha(
    smoothstep(blur, -blur, min(body, min(near_wing, far_wing))) * (1 - light.night)
  )
}

// The distance to a line that tapers from `radius` at its root almost to a point.
fn outside_limb(at: Vec2, root: Vec2, tip: Vec2, radius: F32) -> F32 {
  along = ((at - root).dot(tip - root) / ((tip - root).length_squared() + 0.001)).clamp(0, 1)
  (at - root.mix(tip, along)).length() - mix(radius, 0.025, along)
}
