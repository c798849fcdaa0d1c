// The steps that can be undone and redone.
import ./land/work { Work }

const most_steps = 30

// A step that's redone is later undone to where it first began, so it keeps that as well.
pub data Undone { before: Work, after: Work }

// `done` has the work as it stood before each step. In both lists the last is the next to be used.
pub type History { pub readonly done: List<Work> = [], pub readonly undone: List<Undone> = [] }

pub fn History.new() -> History { History {} }

pub fn History.record(edit self, take before: Work) {
  if @done.size >= most_steps { @done.remove(0) }
  @done.push(before)
  @undone.clear()
}

// This and `redo` return the work that is to be brought back.
pub fn History.undo(edit self, take now: Work) -> Work? {
  before = try @done.pop()
  @undone.push(Undone { before, after: now })
  before
}

pub fn History.redo(edit self) -> Work? {
  Undone { before, after } = try @undone.pop()
  @done.push(before)
  after
}
