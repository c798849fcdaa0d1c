// Draws the world, from far to near.
import browser
import gpu
import graphics { Blend, Fragment, Frame, RenderPass }
import shading { Quad, Rgb, Rgba, Vec2, transparent }
import ../land/estate { Estate }
import ../world { LitChain, World }
import ./camera { height_for }
import ./chain { Bead }
import ./egrets
import ./film
import ./markers { Stake }
import ./mist
import ./scenery { Piece }
import ./shot { Shot }
import ./sight { Sight }
import ./slope
import ./spillways { Fall }
import ./springs { Spring }
import ./terrain { Terrain }
import ./trees
import ./village

// What's kept on the GPU from one frame to the next. The ground and the woods are slow to make, so
// they're kept until the estate has another `revision`.
pub type Scene { terrain: Terrain, woods: gpu.Buffer<Piece>, details: Details, revision: Int }

// What changes with each new field, and each touch.
data Details {
  falls: gpu.Buffer<Fall>,
  villages: gpu.Buffer<Piece>,
  springs: gpu.Buffer<Spring>,
  beads: gpu.Buffer<Bead>,
  field_count: Size,
  lit_chain: LitChain?,
}

fn Details.new(estate: Estate, lit_chain: LitChain?) -> Details {
  beads = if lit_chain is some(lit) { chain.thread(lit, estate.hillside) } else { [] }
  Details {
    falls: gpu.Buffer.of(spillways.on(estate)),
    villages: gpu.Buffer.of(village.on(estate).sorted_by(piece => piece.place.y)),
    springs: gpu.Buffer.of(springs.on(estate).sorted_by(spring => spring.place.y)),
    beads: gpu.Buffer.of(beads),
    field_count: estate.hillside.fields.size,
    lit_chain,
  }
}

pub fn Scene.new(world: World) -> Scene {
  var terrain = Terrain(world.estate)
  terrain.set_fields(world.estate, world.lit_chain())
  Scene {
    terrain,
    woods: gpu.Buffer.of(trees.on(world.estate.hillside)),
    details: Details(world.estate, world.lit_chain()),
    revision: world.estate.revision,
  }
}

fn Scene.catch_up(edit self, world: World) {
  if @revision != world.estate.revision {
    self = Scene(world)
  } else if @details.field_count != world.estate.hillside.fields.size
      or @details.lit_chain != world.lit_chain() {
    @terrain.set_fields(world.estate, world.lit_chain())
    @details = Details(world.estate, world.lit_chain())
  }
}

pub fn Scene.draw(edit self, world: World, canvas: HTMLCanvasElement, shows_waiting_stakes: Bool) {
  @catch_up(world)
  var frame = Frame.new(canvas)
  (view, brush) = (world.camera.view(), world.brush_place)
  shot = Shot.prepare(edit frame, view, @terrain, world.now())
  picture = frame.render_to_texture(frame.width, frame.height, transparent, (edit pass) => {
    pass.camera = view
    pass.fill(pixel => land_color(pixel, @terrain, brush, shot))
    draw_falls(edit pass, @details.falls, shot)
    draw_pieces(edit pass, @woods, @terrain, shot)
    draw_pieces(edit pass, @details.villages, @terrain, shot)

    // The springs come after the villages, so that no house or hut covers one.
    draw_springs(edit pass, @details.springs, shot)
    draw_thread(edit pass, @details.beads, shot)
    draw_stakes(edit pass, markers.stakes(world, shows_waiting_stakes), shot)
    draw_egrets(edit pass, shot)
  })

  film.develop(frame, picture, 1 - world.dimness * 0.5)
}

fn land_color(pixel: Fragment, terrain: Terrain, brush: Vec2?, shot: Shot) -> Rgb {
  backdrop = shot.weather.backdrop(pixel.position_2d())
  place = shot.sight.place_at(pixel) else return backdrop
  color = slope.color(place, pixel.position_2d(), terrain, shot)
  sunk =
    mist.sunk_share(place, height_for(pixel.position_2d(), place.y), shot.weather.at(place).mist)
  markers.with_brush(
    mist.through_haze(color, place, shot.weather.light).mix(backdrop, sunk),
    place,
    brush,
    shot,
  )
}

// Draws things that each stand at a place, except where the land in front hides them.
inline fn draw_in_sight<T: Plain>(
  edit pass: RenderPass,
  things: gpu.Buffer<T>,
  blend: Blend,
  sight: Sight,
  place_of: pure fn(T) -> Vec2,
  quad_of: pure fn(T) -> Quad,
  color_of: pure fn(Fragment, T) -> Rgba,
) {
  pass.draw_quads(
    things,
    blend,
    thing => quad_of(thing),
    (pixel, thing) => {
      if sight.hides(pixel, place_of(thing)) { return none }
      color_of(pixel, thing)
    },
  )
}

fn draw_falls(edit pass: RenderPass, falls: gpu.Buffer<Fall>, shot: Shot) {
  draw_in_sight(
    edit pass,
    falls,
    :alpha,
    shot.sight,
    fall => fall.place,
    fall => fall.quad(),
    (pixel, fall) => fall.color_at(pixel, shot.weather.at(fall.place), shot.pixel_size),
  )
}

fn draw_pieces(edit pass: RenderPass, pieces: gpu.Buffer<Piece>, terrain: Terrain, shot: Shot) {
  draw_in_sight(
    edit pass,
    pieces,
    :alpha,
    shot.sight,
    piece => piece.place,
    piece => piece.quad(terrain, shot.time),
    (pixel, piece) => piece.color_at(pixel, shot.weather.at(piece.place), shot.pixel_size),
  )
}

fn draw_springs(edit pass: RenderPass, shown: gpu.Buffer<Spring>, shot: Shot) {
  draw_in_sight(
    edit pass,
    shown,
    :alpha,
    shot.sight,
    spring => spring.place,
    spring => spring.quad(),
    (pixel, spring) => spring.color_at(pixel, shot.weather.at(spring.place).light, shot.pixel_size),
  )
}

fn draw_thread(edit pass: RenderPass, beads: gpu.Buffer<Bead>, shot: Shot) {
  draw_in_sight(
    edit pass,
    beads,
    :add,
    shot.sight,
    bead => bead.place,
    bead => bead.quad(),
    (pixel, bead) => bead.color_at(pixel, shot.time),
  )
}

fn draw_stakes(edit pass: RenderPass, stakes: [Stake], shot: Shot) {
  draw_in_sight(
    edit pass,
    gpu.Buffer.of(stakes),
    :alpha,
    shot.sight,
    stake => stake.place,
    stake => markers.stake_quad(stake.foot),
    (pixel, _) => markers.stake_color(pixel, shot),
  )
}

fn draw_egrets(edit pass: RenderPass, shot: Shot) {
  pass.draw_quads(
    gpu.Buffer.of(egrets.flock(shot.time)),
    :alpha,
    egret => egret.quad(),
    (pixel, egret) => egret.color_at(pixel, shot.weather.light, shot.pixel_size),
  )
}
