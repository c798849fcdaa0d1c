// Everything that changes as time passes. Nothing here is on the GPU, so it outlasts losing that.
import shading { Vec2, saturate, vec2 }
import ./land/builders { Builders }
import ./land/estate { Estate }
import ./land/mountain
import ./land/places { cell_near, center_of, map_size, meters }
import ./picture/camera { Camera, project }
import ./picture/chain { Touch }
import ./rules/grid { Cell }

const first_seed = 1
const first_flow = 600_000

// The builders have been at work this many seconds when the page opens.
const head_start = 30.0

// What a person can do. Each `uv` runs from (0, 0) to (1, 1) across the window.
pub type Command = move_camera(uv: Vec2, shift: Vec2, scale: F32) | touch(uv: Vec2) | let_go

// A touch is remembered by its cell, since fields are numbered afresh when the land changes.
data Touched { cell: Cell, at: F32 }

// `dimness` goes from 0 to 1 while a chain is lit, so that it stands out even at sunset.
pub type World {
  pub readonly estate: Estate,
  pub camera: Camera = Camera(),
  builders: Builders = Builders(),
  touched: Touched? = none,
  pub readonly dimness: F32 = 0,
  time: F64 = 0.0,
}

pub fn World.new() -> World {
  var world = World { estate: Estate(mountain.ground(first_seed), first_flow) }
  _ = world.estate.add_spring(mountain.shoulder(first_seed))
  while world.time < head_start { world.step(0.1) }
  world
}

// In seconds.
pub fn World.now(self) -> F32 { F32(@time) }

pub fn World.step(edit self, seconds: F64) {
  @time += seconds
  @builders.work(edit @estate, @now())
  @dimness = saturate(@dimness + F32(seconds) * (if @touch() is none { -2 } else { 2 }))
}

pub fn World.obey(edit self, command: Command) {
  match command {
    :move_camera(uv, shift, scale) => @camera.move(uv, shift, scale)
    :touch(uv) => @touched = @field_cell_under(uv).map(cell => Touched { cell, at: @now() })
    :let_go => @touched = none
  }
}

pub fn World.touch(self) -> Touch? {
  touched = try @touched
  Touch { field: try @estate.hillside.owners[touched.cell], at: touched.at }
}

// The nearest place on the land that's drawn at a point of the window. There's none in the sky.
fn World.place_under(self, uv: Vec2) -> Vec2? {
  spot = @camera.spot_at(uv)
  for quarter in reverse 0..grid.rows * 4 {
    place = vec2(spot.x, F32(quarter) / 4)
    if project(place, meters(@estate.hillside.surface[cell_near(place)])).y <= spot.y {
      return place
    }
  }

  none
}

// A finger is broad and some fields are thin, so a near miss counts.
fn World.field_cell_under(self, uv: Vec2) -> Cell? {
  place = try @place_under(uv)
  places.cells_within(2.5, place)
    .filter(cell => @estate.hillside.owners[cell] is not none)
    .min_by(cell => (center_of(cell) - place).length())
}
