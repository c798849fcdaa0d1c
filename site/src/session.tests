import random
import shading { Vec2, vec2 }
import ./archive
import ./land/brush { Brush }
import ./land/mountain
import ./land/places { cell_near, center_of }
import ./report { FieldReport }
import ./tabs { world_after }
import ./world { Mishap }
import ./worlds { are_alike, brush_down, lead, spring_uv, uv_of }

const sky = vec2(0.5, 0.01)

fn grown() -> Session {
  session = Session(world_after(70))
  expect session.world.estate.hillside.springs == [cell_near(vec2(157, 77))]
  expect field_count(session) == 303
  session
}

fn field_count(session: Session) -> Int { session.world.estate.hillside.fields.size }

fn send(edit session: Session, command: Command) { session.answer(:command(command)) }

fn wait(edit session: Session, seconds: Int) {
  for _ in 0..seconds * 4 { session.world.pass_time(0.25) }
}

// The brush is held for a second, and is still down afterward.
fn begin_stroke(edit session: Session, brush: Brush, uv: Vec2, spares_fields: Bool = false) {
  for command in brush_down(brush, uv, spares_fields: spares_fields) { send(edit session, command) }
  wait(edit session, 1)
}

fn cards(world: World) -> List<FieldReport> {
  List.filled_by(world.estate.hillside.fields.size, k => FieldReport.of(world.estate.hillside, k))
}

test "one Undo takes back a stroke with the spring that it moved, and Redo has the newer fields" {
  var session = grown()
  before = copy session.world
  begin_stroke(edit session, :raise, uv_of(before, vec2(160, 90)))
  session.answer(:end(:stroke))
  expect field_count(session) == 0
  expect session.world.estate.hillside.springs != before.estate.hillside.springs
  session.world.pass_time(30.0)
  after = copy session.world
  expect field_count(session) == 96

  session.answer(:undo)
  expect are_alike(session.world, before) and cards(session.world) == cards(before)
  expect not session.can_undo()
  session.answer(:redo)
  expect are_alike(session.world, after) and not session.can_redo()
}

test "a drag of the slider is a step if it took fields, even though it ends where it began" {
  var session = grown()
  before = copy session.world
  for flow in [520_000, 500_000] { send(edit session, :set_flow(flow)) }
  session.answer(:end(:slide))
  expect not session.can_undo()

  for flow in [200_000, 20_000, 200_000, 500_000] { send(edit session, :set_flow(flow)) }
  session.answer(:end(:slide))
  expect field_count(session) < 10
  session.answer(:undo)
  expect are_alike(session.world, before) and not session.can_undo()
}

test "New mountain gives the same one after an Undo, and leaves nothing to redo" {
  var session = grown()
  send(edit session, :new_mountain)
  first = copy session.world
  session.answer(:undo)
  expect field_count(session) == 303 and session.can_redo()
  send(edit session, :new_mountain)
  expect are_alike(session.world, first) and not session.can_redo()
}

test "whatever changes nothing isn't a step, even while fields grow" {
  var session = Session(world_after(each(0, 70)))
  send(edit session, :toggle_spring(spring_uv(session.world, 0)))
  session.answer(:undo)
  changes = session.changes

  expect session.answer(:command(:toggle_spring(sky))) fails Mishap.in_the_sky
  expect session.answer(:command(:lead_from(sky))) fails Mishap.in_the_sky
  begin_stroke(edit session, :raise, sky)
  expect not session.can_undo() and session.can_redo()
  session.answer(:end(:stroke))
  send(edit session, :lead_from(spring_uv(session.world, 0)))
  wait(edit session, 2)
  session.answer(:end(:lead))
  send(edit session, :set_flow(500_000))
  send(edit session, :touch(uv_of(session.world, vec2(160, 90))))
  send(edit session, :move_camera(sky, vec2(0.1, 0.1), 2))
  wait(edit session, 60)
  session.answer(:end(:slide))
  expect not session.can_undo() and session.changes == changes

  session.answer(:redo)
  expect session.world.estate.hillside.springs.is_empty()
}

test "Undo in the middle of a stroke or a lead takes it back, and it does no more" {
  var session = grown()
  before = copy session.world
  if each(true, false) {
    begin_stroke(edit session, :raise, uv_of(before, vec2(160, 120)))
  } else {
    send(edit session, :lead_from(spring_uv(session.world, 0)))
    send(edit session, :lead_to(uv_of(before, vec2(320, 200))))
  }

  expect session.can_undo() and not are_alike(session.world, before)
  session.answer(:undo)
  send(edit session, :lead_to(uv_of(before, vec2(340, 220))))
  wait(edit session, 2)
  session.answer(:end(:stroke))
  session.answer(:end(:lead))
  expect are_alike(session.world, before) and not session.can_undo() and session.can_redo()
}

test "ending another kind of gesture leaves a stroke under way" {
  var session = Session(World())
  begin_stroke(edit session, :raise, spring_uv(session.world, 0))
  session.answer(:end(each(Gesture.lead, Gesture.slide)))
  expect session.changes == 0
  session.answer(:end(:stroke))
  expect session.changes == 1
}

test "a step that was redone is undone to where it began, without what grew after the first Undo" {
  var session = Session(World())
  before = copy session.world
  send(edit session, :new_mountain)
  session.answer(:undo)
  wait(edit session, 5)
  expect field_count(session) > before.estate.hillside.fields.size
  session.answer(:redo)
  session.answer(:undo)
  expect are_alike(session.world, before)
}

test "opening a file is a step if it has more fields or fewer, and not if it's the same" {
  var session = Session(world_after(1))
  (before, seconds) = (copy session.world, each(0, 1, 2))
  session.answer(:open(world_after(seconds).work()))
  expect are_alike(session.world, world_after(seconds)) and session.can_undo() == (seconds != 1)
  session.answer(:undo)
  expect are_alike(session.world, before)
}

test "the last 30 steps can be undone" {
  set_time_limit(2m)
  var session = Session(World())
  for k in 1..=32 {
    send(edit session, :set_flow(160_000 + k * 20_000))
    session.answer(:end(:slide))
  }

  for k in reverse 2..32 {
    session.answer(:undo)
    expect session.world.estate.flow == 160_000 + k * 20_000
  }

  expect not session.can_undo()
}

// ## Sparing the fields

test "a stroke on the hilltop leaves 1 field, or all 303 if it spares them, and goes as far" {
  var session = grown(), careless = copy session
  (before, (brush, sign)) = (copy session.world, each((Brush.raise, 1), (Brush.lower, -1)))
  (hilltop, uv) = (cell_near(vec2(193, 59)), uv_of(before, vec2(193, 59)))
  begin_stroke(edit careless, brush, uv)
  careless.answer(:end(:stroke))
  rise = careless.world.work().ground[hilltop] - before.work().ground[hilltop]
  expect 2750 < rise * sign <= 3000 and field_count(careless) == 1

  begin_stroke(edit session, brush, uv, spares_fields: true)
  session.answer(:end(:stroke))
  expect session.world.work().ground[hilltop] - before.work().ground[hilltop] == rise
  wait(edit session, 5)
  after = copy session.world
  expect after.work().fields == before.work().fields and cards(after) == cards(before)
  session.answer(:undo)
  expect session.world.work() == before.work() and not session.can_undo()
  session.answer(:redo)
  expect are_alike(session.world, after)
}

test "well away from the terraces, a brush does the same whether or not it spares them" {
  var session = grown(), careless = copy session
  brush = each(Brush.all)
  begin_stroke(edit session, brush, uv_of(session.world, vec2(190, 35)), spares_fields: true)
  session.answer(:end(:stroke))
  begin_stroke(edit careless, brush, uv_of(careless.world, vec2(190, 35)))
  careless.answer(:end(:stroke))
  expect session.can_undo() and session.world.work() == careless.world.work()
}

test "a stroke that has nothing but fields to spare changes nothing, and isn't a step" {
  var session = grown()
  (before, place) = (copy session.world.estate, vec2(270, 145))
  for brush in Brush.all {
    begin_stroke(edit session, brush, uv_of(session.world, place), spares_fields: true)
    wait(edit session, 2)
    session.answer(:end(:stroke))
    expect session.world.estate == before and not session.can_undo()
  }

  begin_stroke(edit session, :raise, uv_of(session.world, place))
  session.answer(:end(:stroke))
  expect field_count(session) == 265
}

test "a field that's still being built is spared, and the builders then carry on" {
  var session = Session(World())
  before = copy session.world
  newest = before.estate.layouts.last() else panic("there are fields")
  expect newest.wet_at(newest.center) > before.now()
  begin_stroke(
    edit session,
    each(Brush.all),
    uv_of(session.world, newest.center),
    spares_fields: true,
  )
  session.answer(:end(:stroke))
  expect session.world.work().fields == before.work().fields and session.can_undo()
  expect session.world.estate.layouts == before.estate.layouts
  wait(edit session, 80)
  expect session.world.estate.spare(0) < 500
}

test "a stroke spares the fields of a crowded mountain, and of the largest that a file can hold" {
  set_time_limit(2m)
  work = if each(true, false) { worlds.crowded(400.0).work() } else { worlds.largest_work() }
  var session = Session(World.of(work))
  for k, brush in Brush.all {
    begin_stroke(
      edit session,
      brush,
      uv_of(session.world, vec2(10 + F32(k) * 180, 126)),
      spares_fields: true,
    )
    session.answer(:end(:stroke))
  }

  after = session.world.work()
  expect after.fields == work.fields and after.ground != work.ground
  expect archive.read(archive.write(after)) == after
}

// ## Any session

// Takes a step close to the summit, and may not end it. Returns whether it was sure to be one.
fn begin_any_step(edit session: Session, edit rng: random.Rng) -> Bool {
  offset = vec2(F32(rng.below(120) - 60), F32(rng.below(60) + 10))
  uv = uv_of(session.world, mountain.shoulder(session.world.seed) + offset)
  match rng.below(8) {
    0 => send(edit session, :new_mountain)
    1 => send(edit session, :set_flow(session.world.estate.flow % 60_000 + 20_000))
    2 => begin_stroke(edit session, Brush.all[rng.below(3)], uv)
    3 | 4 => {
      send(edit session, :lead_from(uv)) catch _ { return false }
      send(edit session, :lead_to(uv + vec2(0.1, 0.1)))
    }
    5 => {
      before = session.world.work()
      begin_stroke(edit session, Brush.all[rng.below(3)], uv, spares_fields: true)
      session.answer(:end(:stroke))
      return session.world.work() != before
    }
    else => send(edit session, :toggle_spring(uv)) catch _ { return false }
  }

  true
}

// The model keeps whole worlds, and never builds one again.
test "through any session, Undo and Redo agree with a plain list of worlds" (seed: u32) {
  set_time_limit(5m)
  var rng = random.new(seed), session = Session(World())
  session.world.obey(:set_flow(40_000))
  var done = List<World>(), undone = List<(World, World)>()
  for _ in 0..16 {
    now = copy session.world
    match rng.below(4) {
      0 => {
        session.answer(:undo)
        if done.pop() is some(before) {
          expect are_alike(session.world, before)
          undone.push((before, now))
        }
      }
      1 => {
        session.answer(:redo)
        if undone.pop() is some((before, after)) {
          expect are_alike(session.world, after)
          done.push(before)
        }
      }
      else => {
        if begin_any_step(edit session, edit rng) {
          done.push(now)
          undone.clear()
        }

        for gesture in Gesture.all { session.answer(:end(gesture)) }
      }
    }

    wait(edit session, rng.below(4))
    expect session.can_undo() != done.is_empty() and session.can_redo() != undone.is_empty()
  }
}

// The stakes stand in the spring's own fields or beyond them. The move may end in the frame that
// turns the flow back, and so before the builders have done with its water.
test "whatever a move of the slider costs, then or later, one Undo brings it back" (seed: u32) {
  set_time_limit(5m)
  var rng = random.new(seed), world = World()
  world.obey(:set_flow(60_000))
  world.pass_time(20.0)
  start = center_of(world.estate.hillside.springs[0])
  step = vec2(F32(rng.below(31) - 15), F32(rng.below(12) + 4)) * F32(1 + rng.below(2))
  lead(edit world, start, start + step * 5, 5)
  expect world.estate.has_waiting_stakes()

  var session = Session(copy world)
  for _ in 0..=rng.below(2) {
    send(edit session, :set_flow(40_000 + 20_000 * rng.below(6)))
    session.world.pass_time(F64(rng.below(4)) / 4.0)
  }

  send(edit session, :set_flow(60_000))
  wait(edit session, rng.below(2))
  session.answer(:end(:slide))
  wait(edit session, 15)
  session.answer(:undo)
  expect session.world.estate.stakes_ahead() == world.estate.stakes_ahead()
  expect session.world.estate.has_waiting_stakes()
  expect world.estate.hillside.fields.all(field => session.world.estate.hillside.fields.has(field))
}

test "turning the flow up and back isn't a step if the stakes all wait as they did" {
  var session = grown()
  send(edit session, :lead_from(spring_uv(session.world, 0)))
  send(edit session, :lead_to(uv_of(session.world, vec2(370, 200))))
  session.answer(:end(:lead))
  changes = session.changes
  for flow in [520_000, 500_000] {
    send(edit session, :set_flow(flow))
    session.world.pass_time(0.5)
  }

  wait(edit session, 1)
  session.answer(:end(:slide))
  expect session.world.estate.has_waiting_stakes() and session.changes == changes
}
