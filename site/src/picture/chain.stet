// The light that runs from the spring to a field that's been touched.
import graphics { Fragment }
import shading { Quad, Rgba, Vec2, Vec3, exp, fract, rgb, saturate, smoothstep }
import ../land/places { center_of, meters }
import ../land/stream
import ../rules/hillside { Hillside }
import ../world { LitChain }
import ./camera { project }

// No sky and no crop is ever this color.
pub const glow = rgb(0.1, 0.95, 0.8)

// However long the chain is, the light takes this many seconds to get to its end.
const travel_seconds: F32 = 1.3

// A point on the thread of light, which is `along` meters from the spring and lit at `lit_at`.
pub data Bead { place: Vec2, spot: Vec2, along: F32, lit_at: F32 }

// When each field of the chain lights up.
pub fn lit_fields(lit: LitChain, hillside: Hillside) -> Map<Size, F32> {
  require lit.field < hillside.fields.size

  // The whole chain is lit, and no other field.
  claim every field: Size {
    result.has(field) == hillside.water.chain(lit.field).has(field)
  }

  chain = hillside.water.chain(lit.field)
  var times = Map<Size, F32>()
  for k, field in chain {
    times[field] = lit.since + travel_seconds * F32(k) / F32(chain.size)
  }

  times
}

pub fn thread(lit: LitChain, hillside: Hillside) -> List<Bead> {
  var points = stream.course(hillside, lit.field)
    .map(cell => Vec3.of(center_of(cell), meters(hillside.surface[cell])))
  for _ in 0..2 { points = rounded(eased(points)) }
  List.filled_by(points.size, k => Bead {
    place: points[k].xy(),
    spot: project(points[k].xy(), points[k].z),
    along: F32(k) / 4,
    lit_at: lit.since + travel_seconds * F32(k) / F32(points.size),
  })
}

// Irons out the steps from one cell to the next, and leaves the ends where they are.
fn eased(points: [Vec3]) -> List<Vec3> {
  List.filled_by(points.size, k => {
    if 0 < k < points.size - 1 {
      (points[k - 1] + points[k] + points[k + 1]) / 3
    } else {
      points[k]
    }
  })
}

// Cuts every corner of a line, which also doubles its points.
fn rounded(points: [Vec3]) -> List<Vec3> {
  var result = List<Vec3>()
  for k in 0..points.size {
    (before, after) = (points[max(k - 1, 0)], points[min(k + 1, points.size - 1)])
    result.extend([points[k].mix(before, 0.25), points[k].mix(after, 0.25)])
  }

  result
}

const bead_radius: F32 = 1.3

pub fn Bead.quad(self) -> Quad { Quad.square(@spot, bead_radius) }

// Pulses run along the thread, in the direction of the water.
pub fn Bead.color_at(self, pixel: Fragment, time: F32) -> Rgba {
  distance = (pixel.position_2d() - @spot).length() / bead_radius
  pulse = fract(@along / 22 - time * 0.9).powi(5)
  shine = exp(-distance * distance * 22) + smoothstep(1, 0, distance) * pulse * 0.5
  rgb(1, 1, 0.85).with_alpha(shine * (0.45 + pulse) * saturate((time - @lit_at) * 8))
}
