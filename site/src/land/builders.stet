// The pace of the work.
import ./estate { Estate }

const fields_a_second: F32 = 5

// Many sites come to nothing, and each takes time to survey, so a step gives up after this many.
const tries_a_step = 4

pub type Builders { resting_until: F32 = 0 }

pub fn Builders.new() -> Builders { Builders {} }

// Builds at most one field.
pub fn Builders.work(edit self, edit estate: Estate, now: F32) {
  if now < @resting_until { return }
  for _ in 0..tries_a_step {
    site = estate.next_site(now) else return
    if estate.build_at(site, now) {
      @resting_until = now + 1 / fields_a_second
      return
    }
  }
}
