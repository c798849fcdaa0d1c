// Draws the world, from far to near.
import browser
import gpu
import graphics { Fragment, Frame, RenderPass }
import shading { Rgb, Vec2, transparent }
import ../world { World }
import ./chain { Bead, Touch }
import ./film
import ./markers
import ./mist
import ./scenery { Piece }
import ./shot { Shot }
import ./slope
import ./spillways { Fall }
import ./terrain { Terrain }

// What's kept on the GPU from one frame to the next, and the state of the world that it shows.
pub type Scene {
  terrain: Terrain,
  falls: gpu.Buffer<Fall>,
  pieces: gpu.Buffer<Piece>,
  beads: gpu.Buffer<Bead>,
  shows: State,
}

data State { seed: Int, revision: Int, touch: Touch? }

fn State.of(world: World) -> State {
  State { seed: world.seed, revision: world.estate.revision, touch: world.touch() }
}

pub fn Scene.new(world: World) -> Scene {
  (estate, touch) = (world.estate, world.touch())
  Scene {
    terrain: Terrain(estate, touch),
    falls: gpu.Buffer.of(spillways.on(estate)),
    pieces: gpu.Buffer.of(scenery.on(estate)),
    beads: gpu.Buffer.of(
      if touch is some(touched) { chain.thread(touched, estate.hillside) } else { [] }
    ),
    shows: State.of(world),
  }
}

pub fn Scene.draw(edit self, world: World, canvas: HTMLCanvasElement) {
  if @shows != State.of(world) { self = Scene(world) }

  var frame = Frame.new(canvas)
  (view, brush) = (world.camera.view(), world.brush_place)
  shot = Shot.prepare(edit frame, view, @terrain, world.now())
  picture = frame.render_to_texture(frame.width, frame.height, transparent, (edit pass) => {
    pass.camera = view
    pass.fill(pixel => land_color(pixel, @terrain, brush, shot))
    @draw_falls(edit pass, shot)
    @draw_pieces(edit pass, shot)
    @draw_thread(edit pass, shot)
    draw_stakes(edit pass, markers.stakes(world), shot)
  })

  film.develop(frame, picture, 1 - world.dimness * 0.5)
}

fn land_color(pixel: Fragment, terrain: Terrain, brush: Vec2?, shot: Shot) -> Rgb {
  backdrop = shot.weather.backdrop(pixel.position_2d())
  place = shot.sight.place_at(pixel) else return backdrop
  color = slope.color(place, pixel.position_2d(), terrain, shot)
  sunk = mist.sunk_share(place, shot.plan.height_at(place), shot.weather.at(place).mist)
  markers.with_brush(
    mist.through_haze(color, place, shot.weather.light).mix(backdrop, sunk),
    place,
    brush,
    shot,
  )
}

fn Scene.draw_falls(self, edit pass: RenderPass, shot: Shot) {
  pass.draw_quads(
    @falls,
    :alpha,
    fall => fall.quad(),
    (pixel, fall) => {
      if shot.sight.hides(pixel, fall.place) { return none }
      fall.color_at(pixel, shot.weather.at(fall.place), shot.pixel_size)
    },
  )
}

fn Scene.draw_pieces(self, edit pass: RenderPass, shot: Shot) {
  pass.draw_quads(
    @pieces,
    :alpha,
    piece => piece.quad(shot.time),
    (pixel, piece) => {
      if shot.sight.hides(pixel, piece.place) { return none }
      piece.color_at(pixel, shot.weather.at(piece.place), shot.pixel_size)
    },
  )
}

fn Scene.draw_thread(self, edit pass: RenderPass, shot: Shot) {
  pass.draw_quads(
    @beads,
    :add,
    bead => bead.quad(),
    (pixel, bead) => bead.color_at(pixel, shot.time),
  )
}

fn draw_stakes(edit pass: RenderPass, stakes: [Vec2], shot: Shot) {
  pass.draw_quads(
    gpu.Buffer.of(stakes),
    :alpha,
    foot => markers.stake_quad(foot),
    (pixel, _) => markers.stake_color(pixel, shot),
  )
}
