// Draws the world, from far to near.
import browser
import gpu
import graphics { Fragment, Frame, RenderPass }
import shading { Rgb, transparent }
import ../world { World }
import ./chain { Bead, Touch }
import ./film
import ./mist
import ./scenery { Piece }
import ./shot { Shot }
import ./slope
import ./spillways { Fall }
import ./terrain { Terrain }

// What's kept on the GPU from one frame to the next, with the revision of the land and the touch
// that it shows.
pub type Scene {
  terrain: Terrain,
  falls: gpu.Buffer<Fall>,
  pieces: gpu.Buffer<Piece>,
  beads: gpu.Buffer<Bead>,
  revision: Int,
  touch: Touch?,
}

pub fn Scene.new(world: World) -> Scene {
  (estate, touch) = (world.estate, world.touch())
  Scene {
    terrain: Terrain(estate, touch),
    falls: gpu.Buffer.of(spillways.on(estate)),
    pieces: gpu.Buffer.of(scenery.on(estate)),
    beads: gpu.Buffer.of(
      if touch is some(touched) { chain.thread(touched, estate.hillside) } else { [] }
    ),
    revision: estate.revision,
    touch,
  }
}

pub fn Scene.draw(edit self, world: World, canvas: HTMLCanvasElement) {
  if @revision != world.estate.revision or @touch != world.touch() { self = Scene(world) }

  var frame = Frame.new(canvas)
  view = world.camera.view()
  shot = Shot.prepare(edit frame, view, @terrain, world.now())
  picture = frame.render_to_texture(frame.width, frame.height, transparent, (edit pass) => {
    pass.camera = view
    pass.fill(pixel => land_color(pixel, @terrain, shot))
    @draw_falls(edit pass, shot)
    @draw_pieces(edit pass, shot)
    pass.draw_quads(
      @beads,
      :add,
      bead => bead.quad(),
      (pixel, bead) => bead.color_at(pixel, shot.time),
    )
  })

  film.develop(frame, picture, 1 - world.dimness * 0.5)
}

fn land_color(pixel: Fragment, terrain: Terrain, shot: Shot) -> Rgb {
  backdrop = shot.weather.backdrop(pixel.position_2d())
  place = shot.sight.place_at(pixel) else return backdrop
  color = slope.color(place, pixel.position_2d(), terrain, shot)
  sunk = mist.sunk_share(place, shot.plan.height_at(place), shot.weather.at(place).mist)
  mist.through_haze(color, place, shot.weather.light).mix(backdrop, sunk)
}

fn Scene.draw_falls(self, edit pass: RenderPass, shot: Shot) {
  pass.draw_quads(
    @falls,
    :alpha,
    fall => fall.quad(),
    (pixel, fall) => {
      if shot.sight.hides(pixel, fall.place) { return none }
      fall.color_at(pixel, shot.weather.at(fall.place), shot.pixel_size)
    },
  )
}

fn Scene.draw_pieces(self, edit pass: RenderPass, shot: Shot) {
  pass.draw_quads(
    @pieces,
    :alpha,
    piece => piece.quad(shot.time),
    (pixel, piece) => {
      if shot.sight.hides(pixel, piece.place) { return none }
      piece.color_at(pixel, shot.weather.at(piece.place), shot.pixel_size)
    },
  )
}
