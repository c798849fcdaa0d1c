// Where a field was staked out, and how the work spreads across it.
import shading { Vec2 }

// A field's wall creeps out both ways from its center, at this many meters a second.
const creep_speed: F32 = 20

// The water follows this many seconds behind the wall.
pub const flood_delay: F32 = 0.55

// The field is within `radius` of `center`, and its builders set out from there at the time
// `begun`, in seconds.
pub data Layout { center: Vec2, radius: F32, begun: F32 }

// When the builders get to a place.
pub fn Layout.dug_at(self, place: Vec2) -> F32 { @begun + (place - @center).length() / creep_speed }

// When the water does.
pub fn Layout.wet_at(self, place: Vec2) -> F32 { @dug_at(place) + flood_delay }
