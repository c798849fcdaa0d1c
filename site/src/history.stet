// The steps that can be undone and redone.
import ./land/work { Work }

const most_steps = 30

// A step that's redone is later undone to where it first began, so it keeps that as well.
pub data Undone { before: Work, after: Work }

// `done` has the work as it stood before each step. In both lists the last is the next to be used.
pub type History { pub readonly done: List<Work> = [], pub readonly undone: List<Undone> = [] }

pub fn History.new() -> History { History {} }

pub fn History.record(edit self, take before: Work) {
  claim identical(@done.last(), some(before)) and @undone.is_empty()

  // The last twenty steps are never forgotten.
  claim @done.size >= min(old @done.size + 1, 20)
  claim identical(@done[..@done.size - 1], (old @done)[old @done.size + 1 - @done.size..])

  if @done.size >= most_steps { @done.remove(0) }
  @done.push(before)
  @undone.clear()
}

// This and `redo` return the work that is to be brought back.
pub fn History.undo(edit self, take now: Work) -> Work? {
  claim identical(result, old @done.last())
  claim if result is some(before) {
    identical(@done + [before], old @done)
      and identical(@undone, old @undone + [Undone { before, after: now }])
  } else {
    identical(self, old self)
  }

  before = try @done.pop()
  @undone.push(Undone { before, after: now })
  before
}

pub fn History.redo(edit self) -> Work? {
  claim match old @undone.last() {
    some(step) => identical(result, some(step.after))
      and identical(@done, old @done + [step.before])
      and identical(@undone + [step], old @undone)
    none => result is none and identical(self, old self)
  }

  Undone { before, after } = try @undone.pop()
  @done.push(before)
  after
}
