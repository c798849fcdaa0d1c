// The picture is flat, like a painted scroll: what's nearer is drawn lower, what's higher is drawn
// higher, and nothing shrinks with distance. A spot is a point in the picture, with y running down.
import shading { Camera2d, Vec2, clamp, vec2 }

// How far a meter toward the viewer moves a spot down, and a meter of height moves it up.
pub const tilt: F32 = 0.66
pub const lift: F32 = 0.8

pub fn project(place: Vec2, height: F32) -> Vec2 { vec2(place.x, place.y * tilt - height * lift) }

// The height at which a row of the map is drawn at a spot.
pub fn height_for(spot: Vec2, row: F32) -> F32 { (row * tilt - spot.y) / lift }

// All of the picture that can be shown.
const top_left = vec2(3, -92)
const full_size = vec2(378, 240)

// The nearest spot that has this much of the picture to its left and above it, and this much to its
// right and below it.
pub fn within_picture(spot: Vec2, before: Vec2, after: Vec2) -> Vec2 {
  spot.max(top_left + before).min(top_left + full_size - after)
}

const closest_zoom: F32 = 5

// At a zoom of 1, the picture just covers the window. `aspect` is its width over its height.
pub type Camera {
  center: Vec2 = top_left + full_size * vec2(0.5, 0.4),
  zoom: F32 = 1,
  aspect: F32 = 1.6,
}

pub fn Camera.new() -> Camera { Camera {} }

pub fn Camera.view(self) -> Camera2d {
  size = vec2(@aspect, 1) * (min(full_size.y, full_size.x / @aspect) / @zoom)
  corner = (@center - size / 2).min(top_left + full_size - size).max(top_left)
  Camera2d { top_left: corner, size }
}

pub fn Camera.resize(edit self, aspect: F32) { @aspect = aspect }

// `uv` runs from (0, 0) to (1, 1) across the window.
pub fn Camera.spot_at(self, uv: Vec2) -> Vec2 { @view().top_left + uv * @view().size }

// Drags the picture by `shift`, which is a share of the window, and magnifies it about `uv`.
pub fn Camera.move(edit self, uv: Vec2, shift: Vec2, scale: F32) {
  held = @spot_at(uv)
  @zoom = clamp(@zoom * scale, 1, closest_zoom)
  @center = held + (vec2(0.5, 0.5) - uv - shift) * @view().size
}

test "zooming keeps the same spot under the pointer" {
  var camera = Camera()
  before = camera.spot_at(vec2(0.3, 0.6))
  camera.move(vec2(0.3, 0.6), Vec2.zero(), 2)
  expect (camera.spot_at(vec2(0.3, 0.6)) - before).length() < 0.01
  expect camera.view().size.x == full_size.x / 2
}

test "no window or drag shows anything beyond the picture" {
  var camera = Camera()
  camera.resize(each(0.4, 1.6, 3))
  camera.move(vec2(0.5, 0.5), vec2(each(-9, 9), each(-9, 9)), each(0.1, 2))
  (first, last) = (camera.spot_at(vec2(0, 0)) - top_left, camera.spot_at(vec2(1, 1)) - top_left)
  expect first.x >= 0
    and first.y >= 0
    and last.x < full_size.x + 0.01
    and last.y < full_size.y + 0.01
}
