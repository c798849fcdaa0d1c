// Everything that changes as time passes. Nothing here is on the GPU, so it outlasts losing that.
import shading { Vec2, saturate }
import ./land/brush { Brush }
import ./land/builders { Builders }
import ./land/estate { Estate }
import ./land/mountain
import ./land/places { cell_near }
import ./land/work { Work }
import ./limits { most_springs }
import ./picture/camera { Camera }
import ./pointing { field_cell_under, place_under, spring_under }
import ./rules/grid { Cell }

const first_seed = 1

// In liters a day.
pub const first_flow = 500_000

// The builders have been at work this many seconds when the page opens.
const head_start = 30.0

// Time passes in steps of at most this many seconds, so a slow screen doesn't slow the builders.
const longest_step = 0.1

// A dab that moves ground has the sites reopened and the scene made afresh, and may have every
// field built again. That's slow, so a brush makes only this many a second.
const dabs_a_second: F32 = 15

// What a person can do. Each `uv` runs from (0, 0) to (1, 1) across the window.
pub type Command =
  | move_camera(uv: Vec2, shift: Vec2, scale: F32)
  | touch(uv: Vec2)
  | let_go
  | toggle_spring(uv: Vec2)
  | lead_from(uv: Vec2)
  | lead_to(uv: Vec2)
  | aim_brush(uv: Vec2?)
  | press_brush(brush: Brush, spares_fields: Bool)
  | lift_brush
  | set_flow(Size)
  | new_mountain

// Why a spring couldn't be marked.
pub type Mishap = in_the_sky | no_site | too_many_springs

// A touch is remembered by its cell, since fields are numbered afresh when the land changes.
data TouchedCell { cell: Cell, at: F32 }

// The chain that waters `field`, which has been lit since a time.
pub data LitChain { field: Size, since: F32 }

// A brush that's held down, and the time of its last dab.
data Pressed { brush: Brush, spares_fields: Bool, dabbed_at: F32 }

// `dimness` goes from 0 to 1 while a chain is lit, so that it stands out even at sunset. `led` is
// the spring that the latest drag leads.
pub type World {
  pub readonly seed: Int = first_seed,
  pub readonly estate: Estate,
  pub readonly brush_place: Vec2? = none,
  pub readonly dimness: F32 = 0,
  pub camera: Camera = Camera(),
  builders: Builders = Builders(),
  led: Cell? = none,
  pressed: Pressed? = none,
  touched: TouchedCell? = none,
  time: F64 = 0.0,
}

pub fn World.new() -> World {
  claim result.estate.flow == first_flow

  var world = World { estate: Estate(mountain.ground(first_seed), first_flow) }
  _ = world.estate.add_spring(mountain.shoulder(first_seed))
  world.pass_time(head_start)
  world
}

// The world as the page opens with work that was put by. It fails as `Estate.of` does.
pub fn World.of(work: Work) -> World {
  claim if succeeds { identical(result.work(), work) }

  World { seed: work.seed, estate: Estate.of(work), time: head_start }
}

pub fn World.work(self) -> Work { @estate.work(@seed) }

// Brings back work that was put by, or fails as `Estate.of` does.
pub fn World.restore(edit self, work: Work) {
  claim if succeeds {
    identical(@work(), work) and @touched is none and @pressed is none
  }

  claim if fails { identical(self, old self) }
  claim identical(@camera, old @camera) and identical(@time, old @time)

  @replace_estate(work.seed, Estate.of(work))
  @led = none
  @pressed = none
  @touched = none
}

// In seconds.
pub fn World.now(self) -> F32 { F32(@time) }

pub fn World.lit_chain(self) -> LitChain? {
  claim if result is some(lit) { lit.field < @estate.hillside.fields.size }

  touched = try @touched
  LitChain { field: try @estate.hillside.owners[touched.cell], since: touched.at }
}

// Whether every field of an earlier world is still here, with all of its land and its water.
spec fn World.keeps_fields_of(self, before: World) -> Bool {
  @estate.hillside.keeps_fields_of(before.estate.hillside)
}

// Whether a brush is down that spares the fields.
spec fn World.is_sparing(self) -> Bool { @pressed is some(pressed) and pressed.spares_fields }

// Whether a stroke that was sparing the fields still is, and has left every one as it was.
spec fn World.spares_fields_of(self, before: World) -> Bool {
  if before.is_sparing() {
    @is_sparing() and @estate.hillside.has_fields_of(before.estate.hillside)
  }
}

pub fn World.pass_time(edit self, seconds: F64) {
  // Time takes no field away, unless a brush is down, and it leaves the springs alone.
  claim if old @pressed is none { @keeps_fields_of(old self) }
  claim @estate.has_springs_of(old @estate)

  // Nor does a brush that spares the fields, however long it's held.
  claim @spares_fields_of(old self)

  // A waiting stake stands until there's water, however long that takes.
  claim if old @pressed is none {
    @estate.keeps_waiting_stakes_of(old @estate)
  } else {
    @pressed is not none and identical(@estate.routes, old @estate.routes)
  }

  var left = seconds
  while left > 0.0 {
    invariant if old @pressed is none { @pressed is none and @keeps_fields_of(old self) }

    @step(min(left, longest_step))
    left -= longest_step
  }
}

// The builders stand back while the ground is being shaped.
fn World.step(edit self, seconds: F64) {
  claim if old @pressed is none { @pressed is none and @keeps_fields_of(old self) }
  claim @estate.has_springs_of(old @estate) and @spares_fields_of(old self)
  claim if old @pressed is none {
    @estate.keeps_waiting_stakes_of(old @estate)
  } else {
    @pressed is not none and identical(@estate.routes, old @estate.routes)
  }

  @time += seconds
  if @pressed is none { @builders.carry_on(edit @estate, @now()) } else { @dab() }
  if @lit_chain() is none { @touched = none }
  @dimness = saturate(@dimness + F32(seconds) * (if @touched is none { -2 } else { 2 }))
}

fn World.dab(edit self) {
  (some(pressed), some(place)) = (@pressed, @brush_place) else return
  seconds = @now() - pressed.dabbed_at
  if seconds * dabs_a_second < 1 { return }
  heights = pressed.brush.stroke(@estate.hillside.ground, place, min(seconds, 0.2))
  if pressed.spares_fields { @estate.reshape_wild(heights) } else { @estate.reshape(heights) }
  @pressed = Pressed { ..pressed, dabbed_at: @now() }
}

// It fails with a Mishap if a spring can't be marked.
pub fn World.obey(edit self, command: Command) {
  // Every spring has the flow that was last chosen, even on a new mountain.
  claim @estate.flow == if command is :set_flow(flow) { flow } else { old @estate.flow }
  claim @estate.hillside.flows_at(@estate.flow)

  // A spring goes only when it's tapped, or with its mountain, and only a brush can move one.
  claim match command {
    :new_mountain => @estate.hillside.springs.is_empty()
    :lift_brush => @estate.hillside.springs.size == old @estate.hillside.springs.size
    else => every spring in old @estate.hillside.springs {
      @estate.hillside.springs.has(spring)
        or (command is :toggle_spring(uv) and old @spring_at(uv) == spring)
    }
  }

  // A spring keeps its route until it's stopped or led again, even if it moves.
  claim match command {
    :new_mountain => true
    :toggle_spring(uv) | :lead_from(uv) => @estate.keeps_routes_of(old @estate, old @spring_at(uv))
    :lead_to(_) => @estate.keeps_routes_of(old @estate, old @led)
    else => identical(@estate.routes, old @estate.routes)
  }

  // A stroke keeps the setting that it began with, until it's lifted.
  claim @is_sparing() == match command {
    :press_brush(_, spares_fields) => spares_fields
    :lift_brush => false
    else => (old self).is_sparing()
  }

  // A command takes a field away only if it's meant to.
  claim @keeps_fields_of(old self) or match command {
    :toggle_spring(_) => @estate.hillside.springs.size < old @estate.hillside.springs.size
    :set_flow(flow) =>
      flow < old @estate.flow and not (old @estate).hillside.water.can_do_with(flow)
    :new_mountain => true
    else => false
  }

  match command {
    :move_camera(uv, shift, scale) => @camera.move(uv, shift, scale)
    :touch(uv) => @touch_at(@camera.spot_at(uv))
    :let_go => @touched = none
    :toggle_spring(uv) => @toggle_spring(uv)
    :lead_from(uv) => @lead_from(uv)
    :lead_to(uv) => @lead_to(uv)
    :aim_brush(uv) => @brush_place = if uv is some(aimed) { @place_at(aimed) } else { none }
    :press_brush(brush, spares_fields) => @pressed = Pressed {
      brush,
      spares_fields,
      dabbed_at: @now(),
    }
    :lift_brush => @lift_brush()
    :set_flow(flow) => @estate.set_flow(flow)
    :new_mountain => @raise_mountain(@seed +% 1)  // A file may have any seed.
  }
}

fn World.lift_brush(edit self) {
  if @pressed.take() is not none { @estate.move_idle_springs() }
}

fn World.place_at(self, uv: Vec2) -> Vec2? { place_under(@camera.spot_at(uv), @estate.hillside) }

fn World.spring_at(self, uv: Vec2) -> Cell? { spring_under(@camera.spot_at(uv), @estate.hillside) }

fn World.touch_at(edit self, spot: Vec2) {
  @touched = field_cell_under(spot, @estate.hillside).map(cell => TouchedCell { cell, at: @now() })
}

fn World.toggle_spring(edit self, uv: Vec2) {
  match @spring_at(uv) {
    some(spring) => @estate.remove_spring(spring)
    none => _ = @mark_spring(uv)
  }
}

// A drag leads the spring that it starts from, or else a new one. If there can't be a new one, it
// leads nothing.
fn World.lead_from(edit self, uv: Vec2) {
  @led = none
  spring = @spring_at(uv) else @mark_spring(uv)
  @estate.clear_route(spring)
  @led = spring
}

fn World.lead_to(edit self, uv: Vec2) {
  (some(spring), some(place)) = (@led, @place_at(uv)) else return
  @estate.lead(spring, place)
}

fn World.mark_spring(edit self, uv: Vec2) -> Cell {
  place = @place_at(uv) else fail Mishap.in_the_sky
  if mountain.is_under_cloud(cell_near(place), @estate.hillside.ground) { fail Mishap.in_the_sky }
  if @estate.hillside.springs.size >= most_springs { fail Mishap.too_many_springs }
  if not @estate.add_spring(place) { fail Mishap.no_site }
  @estate.hillside.springs.last() else panic("a spring was just added")
}

fn World.raise_mountain(edit self, seed: Int) {
  @replace_estate(seed, Estate(mountain.ground(seed), @estate.flow))
}

fn World.replace_estate(edit self, seed: Int, take estate: Estate) {
  @seed = seed
  @estate.replace_with(estate)
}
