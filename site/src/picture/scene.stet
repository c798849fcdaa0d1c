// Draws the world, from far to near.
import browser
import graphics { Frame }
import shading { transparent }
import ../world { World }
import ./film
import ./light { Light }
import ./sky

pub fn draw(world: World, canvas: HTMLCanvasElement) {
  var frame = Frame.new(canvas)
  (view, light) = (world.camera.view(), Light(world.now()))
  pixel_size = view.size.y / F32(frame.height)
  scene = frame.render_to_texture(frame.width, frame.height, transparent, (edit pass) => {
    pass.camera = view
    pass.fill(pixel => sky.backdrop(pixel.position_2d(), light, pixel_size))
  })

  film.develop(frame, scene)
}
