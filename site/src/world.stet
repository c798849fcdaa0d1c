// Everything that changes as time passes. Nothing here is on the GPU, so it outlasts losing that.
import ./land/builders { Builders }
import ./land/estate { Estate }
import ./land/mountain
import ./picture/camera { Camera }

const first_seed = 1
const first_flow = 600_000

// The builders have been at work this many seconds when the page opens.
const head_start = 30.0

pub type World {
  pub readonly estate: Estate,
  pub camera: Camera = Camera(),
  builders: Builders = Builders(),
  time: F64 = 0.0,
}

pub fn World.new() -> World {
  var estate = Estate(mountain.ground(first_seed))
  site = estate.survey.spring_site(estate.hillside, mountain.shoulder(first_seed))
  estate.add_spring(site else panic("the first mountain has room for a spring"), first_flow, 0)
  var world = World { estate }
  while world.time < head_start { world.step(0.1) }
  world
}

// In seconds.
pub fn World.now(self) -> F32 { F32(@time) }

pub fn World.step(edit self, seconds: F64) {
  @time += seconds
  @builders.work(edit @estate, @now())
}
