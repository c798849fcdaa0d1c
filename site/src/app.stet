// The page: on each frame it passes input to the world, steps it, and draws it.
import browser
import gpu
import graphics
import widgets/toasts
import ./crosshair { Crosshair }
import ./files
import ./input
import ./keeper
import ./keys
import ./limits { most_springs }
import ./panels { FieldCard, Heading }
import ./picture/scene { Scene }
import ./report { FieldReport, Totals }
import ./session { Session }
import ./slider
import ./toolbar { Toolbar }
import ./world { Mishap, World }

// Every pixel costs a long shader, so a very large window gets fewer than it could show.
const most_pixels = 2_600_000

var screen: HTMLCanvasElement? = none
var has_gpu: Bool? = none
var gpus_lost = 0
var totals = Totals {}
var touched: FieldReport? = none
var has_waiting_stakes = false
var can_undo = false
var can_redo = false

// With any other tool they'd clutter a finished slope.
live shows_waiting_stakes = @has_waiting_stakes and input.tool == :spring

// A browser may take its GPU away, as after a long sleep, and then have none for a while.
task find_gpu {
  loop {
    @has_gpu = await gpu.start()
    if @has_gpu == true {
      await gpu.lost()
      @has_gpu = none
      @gpus_lost += 1
    }

    await sleep(2s)
  }
}

task play {
  run while @screen is some(canvas)

  await wait_for_gpu()
  var session = Session(if await keeper.load() is some(work) { World.of(work) } else { World() })
  loop {
    await wait_for_gpu()
    await play_until_lost(edit session, canvas)
  }
}

fn wait_for_gpu() {
  while @has_gpu != true { await sleep(50ms) }
}

fn play_until_lost(edit session: Session, canvas: HTMLCanvasElement) {
  lost_before = @gpus_lost
  var scene = Scene(session.world), last_frame: F64? = none
  loop {
    frame = await race(() => some(await Window.next_frame()), () => await overdue_request())
    if @gpus_lost != lost_before { return }

    graphics.resize_to_display(canvas, most_pixels: most_pixels)
    session.world.camera.resize(F32(canvas.width) / F32(max(canvas.height, 1)))
    for request in input.take_requests() {
      session.answer(request) catch mishap { toasts.show(explain(mishap)) }
    }

    if files.take_ask_to_save() { files.save(session.world.work()) }

    keeper.follow(session)
    now = frame else continue

    // A hidden tab gets no frames, so the gap is limited.
    pass_time(edit session.world, min((now - (last_frame else now)) / 1000.0, 1.0))
    last_frame = now
    update_controls(session)
    scene.draw(session.world, canvas, @shows_waiting_stakes)
  }
}

// A step that ends as its tab is hidden has to be kept without waiting for a frame.
fn overdue_request() -> F64? {
  await until input.has_requests
  await sleep(400ms)
  none
}

fn update_controls(session: Session) {
  world = session.world
  @has_waiting_stakes = world.estate.has_waiting_stakes()
  @totals = Totals.of(world.estate.hillside)
  @touched = world.lit_chain().map(lit => FieldReport.of(world.estate.hillside, lit.field))
  @can_undo = session.can_undo()
  @can_redo = session.can_redo()
  slider.show(world.estate.flow)
}

// A route stays blocked, so each is told of once.
fn pass_time(edit world: World, seconds: F64) {
  blocked_before = world.estate.blocked_routes()
  world.pass_time(seconds)
  if world.estate.blocked_routes() > blocked_before {
    toasts.show("The water can find no way to those stakes.")
    keeper.look_soon()
  }
}

fn explain(mishap: Mishap) -> Text {
  match mishap {
    :in_the_sky => "A spring has to be on the mountain."
    :no_site => "A spring needs open ground below it that isn't too steep or too flat."
    :too_many_springs => "A mountain has at most {most_springs} springs. Tap one to stop it."
  }
}

view Page() {
  <main class="dark" on.keydown={keys.press(event)}>
    <canvas
      role="img"
      class.aiming={input.tool != :touch}
      aria-label="Rice terraces on a mountainside, under a changing sky"
      on.mount={@screen = element}
      on.pointerdown={input.put_down(event)}
      on.pointermove={input.move(event)}
      on.pointerup={input.lift(event)}
      on.pointercancel={input.cancel(event)}
      on.pointerleave={input.leave(event)}
      on.wheel={input.turn_wheel(event)}
    ></canvas>
    <Crosshair/>
    if @has_gpu == false {
      <p class="sorry">"This page needs WebGPU."</p>
    } else {
      <Heading totals={@totals}/>
      if @touched is some(field) { <FieldCard field={field}/> }
      <Toolbar
        shows_waiting_stakes={@shows_waiting_stakes}
        can_undo={@can_undo}
        can_redo={@can_redo}
      />
    }
    <toasts.ToastList/>
  </main>
}
