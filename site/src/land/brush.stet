// Shaping the ground by hand.
import shading { Vec2, mix, smoothstep }
import ../rules/grid { Cell, Height }
import ./places { cell_near, center_of, height_of, meters }

// In meters.
pub const brush_radius: F32 = 32

// How fast the ground moves under the middle of the brush, in meters a second.
const speed: F32 = 3

pub type Brush = raise | lower | flatten

// The heights that a brush leaves, when it's held at a place for a moment.
pub fn Brush.stroke(self, ground: [Height], place: Vec2, seconds: F32) -> List<(Cell, Height)> {
  middle = meters(ground[cell_near(place)])
  places.cells_within(brush_radius, place).map(cell => {
    pressure = smoothstep(brush_radius, 0, (center_of(cell) - place).length()) * seconds
    height = meters(ground[cell])
    (
      cell,
      height_of(match self {
        :raise => height + pressure * speed
        :lower => height - pressure * speed
        :flatten => mix(height, middle, min(pressure * 1.2, 1))
      }),
    )
  })
}
