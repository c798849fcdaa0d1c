// Keeps the work in the browser. It's a file, which is replaced whole or not at all, and outlasts a
// browser that's killed. `follow` decides when to keep it, and there are three rules for how:
//
// 1. The tab that made the last step, Undo or Redo is the one that's kept.
// 2. If keeping fails, the page says so once, and tries again at each look.
// 3. A copy that can't be read is set aside before anything takes its place.
import browser
import fnv
import widgets/toasts
import ./archive
import ./files
import ./land/work { Work }
import ./session { Session }

const key = "mountain"

const seconds_between_looks: F32 = 10

// The browser's copy, as this tab last found it or left it.
type Seen =
  | unknown  // The browser wouldn't give it as the page opened.
  | nothing
  | ours(contents: List<u8>, work: Work)  // This tab opened with it, or kept it.
  | theirs(contents: List<u8>)            // Another tab kept it, and it's sound.
  | unread(contents: List<u8>)

// Work that's waiting to be kept, and whether a step, an Undo or a Redo led to it.
data Unkept { work: Work, has_step: Bool }

// When the work was last looked at, by the world's clock. One that's `due` comes at the next frame.
type Look = not_yet | made_at(F32) | due

// How far this tab has followed its session: how many of its changes, and to what time.
data Watch { changes: Int = 0, look: Look = :not_yet }

// The browser wouldn't read or write, and its copy is as it was.
type Refused {}

var seen = Seen.unknown
var unkept: Unkept? = none
var watch = Watch {}
var has_warned = false

// ## Opening

// The work that the page opens with, unless it's to be as on a first visit.
pub fn load() -> Work? {
  stored = await fetch() catch _ {
    warn_once()
    return none
  }

  contents = stored else {
    @seen = :nothing
    return none
  }

  if archive.read(contents) is some(work) {
    @seen = :ours(contents, work)
    return work
  }

  @seen = :unread(contents)
  toasts.show("Your saved mountain couldn't be read.", kind: :warning, duration: 10s)
  look_soon()
  none
}

fn fetch() -> List<u8>? {
  match await Storage.get_file(key) {
    :found(file) => some(await Files.read_bytes(file) else fail Refused {})
    :missing => none
    :failed(_) => fail Refused {}
  }
}

// ## When to keep

// For what a reload mustn't meet again, since the page has told of it.
pub fn look_soon() { @watch.look = :due }

fn Look.is_due(self, now: F32) -> Bool {
  self == :due or (self is :made_at(then) and now - then >= seconds_between_looks)
}

// Takes the work if it has had a step, an Undo or a Redo, or if it's time to see what has grown.
pub fn follow(session: Session) {
  (now, has_step) = (session.world.now(), session.changes != @watch.changes)
  if @watch.look == :not_yet { @watch.look = :made_at(now) }
  if not has_step and not @watch.look.is_due(now) { return }
  if has_step { hold_lock() }
  @watch = Watch { changes: session.changes, look: :made_at(now) }
  @unkept = Unkept { work: session.settled_work(), has_step: has_step or @unkept?.has_step == true }
}

task keep_each {
  loop {
    await until @unkept is not none
    Unkept { work, has_step } = @unkept.take() else continue
    if has_step or not @seen.has(work) {
      _ = await keep(work, has_step) catch _ { warn_once() }
    }
  }
}

fn Seen.has(self, work: Work) -> Bool { self is :ours(_, kept) and kept == work }

// It fails if the browser refuses. The lock is asked about last, since a step in another tab may
// come during any of the waits before that.
fn keep(work: Work, has_step: Bool) {
  if not may_replace(await fetch(), has_step) { return }
  await set_aside_if_unread()
  contents = archive.write(work)
  if not has_step and await is_another_tabs_turn() { return }
  await store(key, contents)
  @seen = :ours(contents, work)
}

fn store(name: Str, contents: [u8]) {
  if not await Storage.set_file(name, files.file_of(contents)) { fail Refused {} }
}

// ## 1. The tab with the last step is kept

// A step takes the place of whatever is stored, which this tab has then seen. Growth only takes the
// place of what it had seen already.
fn may_replace(take stored: List<u8>?, has_step: Bool) -> Bool {
  if @seen.is_still(stored) { return true }
  if has_step { @seen = @seen.changed_to(stored) }
  has_step
}

fn Seen.is_still(self, stored: List<u8>?) -> Bool {
  match self {
    :unknown => false
    :nothing => stored is none
    :ours(contents, _) | :theirs(contents) | :unread(contents) => stored == contents
  }
}

// A copy that the page couldn't get at as it opened counts as unread, since it was never shown.
fn Seen.changed_to(self, take stored: List<u8>?) -> Seen {
  contents = stored else return :nothing
  if self is :unknown or archive.read(contents) is none {
    :unread(contents)
  } else {
    :theirs(contents)
  }
}

// The tab that made the last step holds this lock, until it closes or another tab takes it away.
action hold_lock() {
  skip if running

  _ = await navigator.locks.request(
    key,
    LockOptions(steal: true),
    _ => await until false,
  ) catch _ {}
}

fn is_another_tabs_turn() -> Bool {
  if hold_lock.running { return false }
  locks = await navigator.locks.query() catch _ { return false }
  (locks.held else []).any(lock => lock.name == key)
}

// ## 2. A failure is told of once

// Work that wasn't kept isn't what this tab has seen, so the next look tries again.
fn warn_once() {
  if replace(edit @has_warned, true) { return }
  toasts.show(
    "This browser can't keep your mountain. Save it to a file.",
    kind: :warning,
    duration: 10s,
  )
}

// ## 3. An unread copy is set aside

// Its name comes from its contents, so that it takes no other's place.
fn set_aside_if_unread() {
  :unread(contents) = @seen else return
  await store("{key}.unread.{fnv.hash_64(contents)}", contents)
}
