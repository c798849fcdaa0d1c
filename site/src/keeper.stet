// Keeps the work in the browser. It's a file, which is replaced whole or not at all, and outlasts a
// browser that's killed.
import browser
import fnv
import widgets/toasts
import ./archive
import ./files
import ./land/work { Work }
import ./session { Session }

const key = "mountain"

const seconds_between_looks: F32 = 10

// What the browser has under the key.
type Stored = contents(List<u8>) | nothing | unknown

// What this tab last found there or put there, and whether that's a mountain which it could read.
var seen = Stored.unknown
var is_seen_sound = false

// The work that this tab last read or kept.
var kept: Work? = none

// What's waiting to be kept, and whether there's been a step, an Undo or a Redo on the way to it.
var unkept: Work? = none
var is_unkept_a_step = false

// How many of the session's changes have been taken in, and the world's time at the last look.
var changes = 0
var looked_at: F32? = none

var has_warned = false

fn fetch() -> Stored {
  match await Storage.get_file(key) {
    :found(file) => :contents(await Files.read_bytes(file) else return :unknown)
    :missing => :nothing
    :failed(_) => :unknown
  }
}

// The work that the page opens with, unless it's to be as on a first visit.
pub fn load() -> Work? {
  stored = await fetch()
  @seen = stored
  if stored is :unknown { warn() }
  :contents(contents) = stored else return none
  @kept = archive.read(contents)
  @is_seen_sound = @kept is not none
  if not @is_seen_sound {
    toasts.show("Your saved mountain couldn't be read.", kind: :warning, duration: 10s)
    look_soon()
  }

  @kept
}

// For what a reload mustn't meet again, since the page has told of it.
pub fn look_soon() { @looked_at = -seconds_between_looks }

// Takes the work if it has had a step, an Undo or a Redo, or if it's time to see what has grown.
pub fn follow(session: Session) {
  now = session.world.now()
  if @looked_at is none { @looked_at = now }
  if session.changes != @changes {
    @changes = session.changes
    @is_unkept_a_step = true
    hold_lock()
  } else if now - (@looked_at else now) < seconds_between_looks {
    return
  }

  @looked_at = now
  @unkept = session.settled_work()
}

// The tab that made the last step holds this lock, until it closes or another tab takes it away.
action hold_lock() {
  skip if running

  _ = await navigator.locks.request(
    key,
    LockOptions(steal: true),
    _ => await until false,
  ) catch _ {}
}

fn is_another_tabs_turn() -> Bool {
  if hold_lock.running { return false }
  locks = await navigator.locks.query() catch _ { return false }
  (locks.held else []).any(lock => lock.name == key)
}

task keep_each {
  loop {
    await until @unkept is not none
    (work, is_step) = (@unkept.take() else continue, replace(edit @is_unkept_a_step, false))
    if (is_step or work != @kept) and not await keep(work, is_step) { warn() }
  }
}

// A step takes the place of whatever was kept, and growth only of what this tab has seen. It
// returns false if the browser refuses, whose copy is then as it was.
fn keep(work: Work, is_step: Bool) -> Bool {
  stored = await fetch()
  if stored is :unknown { return false }
  if stored != @seen {
    if not is_step { return true }
    @is_seen_sound =
      @seen is not :unknown and stored is :contents(other) and archive.read(other) is not none
    @seen = stored
    @kept = none
  }

  if stored is :contents(other) and not @is_seen_sound and not await set_aside(other) {
    return false
  }

  contents = archive.write(work)
  if not is_step and await is_another_tabs_turn() { return true }
  if not await Storage.set_file(key, files.file_of(contents)) { return false }
  @seen = :contents(contents)
  @is_seen_sound = true
  @kept = work
  true
}

// For a copy that's damaged, or that the page couldn't get at as it opened. Its name comes from its
// contents, so that it takes no other's place.
fn set_aside(contents: [u8]) -> Bool {
  await Storage.set_file("{key}.unread.{fnv.hash_64(contents)}", files.file_of(contents))
}

fn warn() {
  if replace(edit @has_warned, true) { return }
  toasts.show(
    "This browser can't keep your mountain. Save it to a file.",
    kind: :warning,
    duration: 10s,
  )
}
