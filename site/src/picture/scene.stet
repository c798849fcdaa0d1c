// Draws the world, from far to near.
import browser
import graphics { Frame }
import shading { transparent }
import ../world { World }
import ./film
import ./light { Light }
import ./plan { Plan }
import ./sight { Sight }
import ./sky
import ./slope { Point }
import ./terrain { Terrain }

// What's kept on the GPU from one frame to the next, and the revision of the land that it shows.
pub type Scene { terrain: Terrain, revision: Int }

pub fn Scene.new(world: World) -> Scene {
  Scene { terrain: Terrain(world.estate), revision: world.estate.revision }
}

pub fn Scene.draw(edit self, world: World, canvas: HTMLCanvasElement) {
  if @revision != world.estate.revision { self = Scene(world) }

  var frame = Frame.new(canvas)
  (view, light) = (world.camera.view(), Light(world.now()))
  pixel_size = view.size.y / F32(frame.height)
  plan = Plan.draw(edit frame, @terrain, light.time)
  sight = Sight.draw(edit frame, view, plan)
  picture = frame.render_to_texture(frame.width, frame.height, transparent, (edit pass) => {
    pass.camera = view
    pass.fill(pixel => {
      spot = pixel.position_2d()
      place = sight.place_at(pixel) else return sky.backdrop(spot, light, pixel_size)
      color = slope.color(Point { place, spot, pixel_size }, plan, @terrain, light)
      sky.through_mist(color, place, plan.height_at(place), light)
    })
  })

  film.develop(frame, picture)
}
