// Keeps the work in the browser. It's a file, which is replaced whole or not at all, and outlasts a
// browser that's killed.
import fnv
import widgets/toasts
import ./archive
import ./files
import ./land/work { Work }
import ./session { Session }

const key = "mountain"

const seconds_between_looks: F32 = 10

// What the browser has under the key.
type Stored = contents(List<u8>) | nothing | unknown

// What this tab last found there or put there, and whether that's a mountain which it could read.
var seen = Stored.unknown
var is_seen_sound = false

// The work that this tab last read or kept, and what's waiting to be kept.
var kept: Work? = none
var unkept: Work? = none

// How many of the session's changes have been taken in, and the world's time at the last look.
var changes = 0
var looked_at: F32? = none

var has_warned = false

fn fetch() -> Stored {
  match await Storage.get_file(key) {
    :found(file) => :contents(await Files.read_bytes(file) else return :unknown)
    :missing => :nothing
    :failed(_) => :unknown
  }
}

// The work that the page opens with, unless it's to be as on a first visit.
pub fn load() -> Work? {
  stored = await fetch()
  @seen = stored
  if stored is :unknown { warn() }
  :contents(contents) = stored else return none
  @kept = archive.read(contents)
  @is_seen_sound = @kept is not none
  if not @is_seen_sound {
    toasts.show("Your saved mountain couldn't be read.", kind: :warning, duration: 10s)
    look_soon()
  }

  @kept
}

// For what a reload mustn't meet again, since the page has told of it.
pub fn look_soon() { @looked_at = -seconds_between_looks }

// Takes the work if it has had a step, an Undo or a Redo, or if it's time to see what has grown.
pub fn follow(session: Session) {
  now = session.world.now()
  if @looked_at is none { @looked_at = now }
  if session.changes == @changes and now - (@looked_at else now) < seconds_between_looks { return }
  @changes = session.changes
  @looked_at = now
  @unkept = session.settled_work()
}

task keep_each {
  loop {
    await until @unkept is not none
    work = @unkept.take() else continue
    if work != @kept and not await keep(work) { warn() }
  }
}

// Returns false if the browser wouldn't, and its copy is then as it was.
fn keep(work: Work) -> Bool {
  stored = await fetch()
  if stored is :unknown or not await make_way(stored) { return false }
  contents = archive.write(work)
  if not await Storage.set_file(key, files.file_of(contents)) { return false }
  @seen = :contents(contents)
  @is_seen_sound = true
  @kept = work
  true
}

// Sets a copy aside if it's damaged, or if the page couldn't get at it as it opened. Its name comes
// from its contents, so that it takes no other's place.
fn make_way(stored: Stored) -> Bool {
  :contents(contents) = stored else return true
  is_sound = if stored == @seen {
    @is_seen_sound
  } else {
    @seen is not :unknown and archive.read(contents) is not none
  }

  is_sound
    or await Storage.set_file("{key}.unread.{fnv.hash_64(contents)}", files.file_of(contents))
}

fn warn() {
  if replace(edit @has_warned, true) { return }
  toasts.show(
    "This browser can't keep your mountain. Save it to a file.",
    kind: :warning,
    duration: 10s,
  )
}
