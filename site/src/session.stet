// A visit to the page. It groups a person's commands into steps, which can be undone.
import ./history { History }
import ./land/work { Work }
import ./world { Command, World }

// A step that takes time. A command begins it, and it lasts until it's ended or another step
// begins.
pub type Gesture = stroke | lead | slide

// Any command but the lifting of a brush, which the session gives as it finishes a stroke.
pub type Order = Command where it is not :lift_brush

// Ending a gesture that isn't under way does nothing. Work that's opened has to have come from
// `archive.read`.
pub type Request = command(Order) | end(Gesture) | undo | redo | open(Work)

data Step { gesture: Gesture, before: Work }

// Whether it has done more than the builders would have. A move of the slider may only have lent
// them water, but without that they'd have left the waiting stakes alone.
fn Step.has_changed(self, world: World) -> Bool {
  not world.work().has_only_grown_from(@before)
    or (@gesture == :slide and not world.estate.still_waits_at(@before.routes))
}

// `step` is the one that's under way, and `changes` counts the finished steps, Undos and Redos.
pub type Session {
  pub world: World,
  pub readonly changes: Int = 0,
  history: History = History(),
  step: Step? = none,
}

pub fn Session.new(take world: World) -> Session { Session { world } }

// The work without any step that's still under way.
pub fn Session.settled_work(self) -> Work {
  if @step is some(step) { step.before } else { @world.work() }
}

pub fn Session.can_undo(self) -> Bool { not @history.done.is_empty() or @has_begun_a_change() }

pub fn Session.can_redo(self) -> Bool {
  not @history.undone.is_empty() and not @has_begun_a_change()
}

fn Session.has_begun_a_change(self) -> Bool { @step is some(step) and step.has_changed(@world) }

// It fails with a Mishap if a spring can't be marked.
pub fn Session.answer(edit self, request: Request) {
  match request {
    :command(command) => @obey(command)
    :end(gesture) => if @is_in(gesture) { @finish_step() }
    :undo => @undo()
    :redo => @redo()
    :open(work) => @open(work)
  }
}

fn Session.is_in(self, gesture: Gesture) -> Bool { @step?.gesture == gesture }

fn Session.obey(edit self, command: Order) {
  match command {
    :move_camera(_, _, _) | :touch(_) | :let_go | :aim_brush(_) => {}
    :press_brush(_, _) => @begin_step(:stroke)
    :lead_from(_) => @begin_step(:lead)
    :lead_to(_) => if not @is_in(:lead) { return }
    :set_flow(_) => if not @is_in(:slide) { @begin_step(:slide) }
    :toggle_spring(_) | :new_mountain => return @obey_as_step(command)
    :lift_brush => never
  }

  @world.obey(command)
}

fn Session.obey_as_step(edit self, command: Command) {
  claim if old @step is none and @changes != old @changes {
    identical(@history.done.last(), some(old @world.work())) and @history.undone.is_empty()
  }

  @finish_step()
  before = @world.work()
  @world.obey(command)
  if not @world.work().has_only_grown_from(before) { @record(before) }
}

fn Session.begin_step(edit self, gesture: Gesture) {
  claim @step is some(step) and identical(step.before, @world.work())

  @finish_step()
  @step = Step { gesture, before: @world.work() }
}

spec fn has_lost_nothing(work: Work, before: Work) -> Bool {
  work.fields.size >= before.fields.size
    and work.fields[..before.fields.size] == before.fields
    and work.routes.size == before.routes.size
    and every k, route in before.routes {
      if route.is_waiting() {
        work.routes[k].is_waiting()
          and work.routes[k].stakes == route.stakes
          and work.routes[k].passed == route.passed
      }
    }
}

// Lifting a brush may move a spring, which is part of the stroke.
fn Session.finish_step(edit self) {
  // A step is recorded just if it did more than the builders would have.
  claim if old @step is some(step) and step.has_changed(@world) {
    identical(@history.done.last(), some(step.before)) and @history.undone.is_empty()
  } else {
    identical(@history, old @history)
  }

  // A move of the slider can be undone, unless it has left every field and waiting stake.
  claim if old @step is some(step) and step.gesture == :slide {
    identical(@history.done.last(), some(step.before))
      or has_lost_nothing(@world.work(), step.before)
  }

  step = @step.take() else return
  @world.obey(:lift_brush) catch _ { panic("only marking a spring can fail") }
  if step.has_changed(@world) { @record(step.before) }
}

fn Session.record(edit self, take before: Work) {
  @history.record(before)
  @changes += 1
}

fn Session.undo(edit self) {
  claim if old @step is none and old @history.done.last() is some(before) {
    identical(@world.work(), before)
      and @history.undone.last() is some(undone)
      and identical(undone.after, old @world.work())
  }

  @finish_step()
  work = @history.undo(@world.work()) else return
  @bring_back(work)
  @changes += 1
}

fn Session.redo(edit self) {
  claim if old @step is none and old @history.undone.last() is some(undone) {
    identical(@world.work(), undone.after)
  }

  if @has_begun_a_change() { return }
  work = @history.redo() else return
  @step = none
  @bring_back(work)
  @changes += 1
}

// A file that only has more fields is a change too, since the builders didn't make them here.
fn Session.open(edit self, work: Work) {
  claim identical(@world.work(), work)

  @finish_step()
  before = @world.work()
  @bring_back(work)
  if not (work.has_only_grown_from(before) and before.has_only_grown_from(work)) { @record(before) }
}

fn Session.bring_back(edit self, work: Work) {
  @world.restore(work) catch _ { panic("this work has been a hillside before") }
}
