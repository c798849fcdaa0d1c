// Saving the work as a file, and opening one.
import widgets/toasts
import ./archive
import ./input
import ./land/work { Work }

var is_asked_to_save = false

// The work is only to be had between frames, so Save waits for the next.
pub fn ask_to_save() { @is_asked_to_save = true }

pub fn take_ask_to_save() -> Bool { replace(edit @is_asked_to_save, false) }

pub fn save(work: Work) { Files.download(file_of(archive.write(work))) }

pub fn file_of(contents: [u8]) -> File {
  Files.from_bytes("mountain.terraces", "application/octet-stream", contents)
}

pub action open(file: File) {
  queue if running

  if await work_in(file) is some(work) {
    input.ask(:open(work))
  } else {
    toasts.show("That file isn't a mountain that can be opened.")
  }
}

// A film may be too large to read at all.
fn work_in(file: File) -> Work? {
  if Files.size(file) > archive.most_bytes { return none }
  archive.read(try await Files.read_bytes(file))
}
