// What's worked out afresh at the start of each frame, before anything is colored.
import graphics { Frame }
import shading { Camera2d }
import ./light { Light }
import ./plan { Plan }
import ./sight { Sight }
import ./terrain { Terrain }
import ./weather { Weather }

// `pixel_size` is in the picture's units.
pub data Shot { plan: Plan, sight: Sight, weather: Weather, pixel_size: F32, time: F32 }

pub fn Shot.prepare(edit frame: Frame, view: Camera2d, terrain: Terrain, time: F32) -> Shot {
  pixel_size = view.size.y / F32(frame.height)
  plan = Plan.draw(edit frame, terrain, time, pixel_size)
  sight = Sight.draw(edit frame, view, plan)
  Shot { plan, sight, weather: Weather.draw(edit frame, view, Light(time)), pixel_size, time }
}
