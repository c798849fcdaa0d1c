// The pace of the work.
import ./estate { Estate, Site }
import ./places { center_of }

const fields_a_second: F32 = 5

// Many sites come to nothing, and each takes time to survey, so a step gives up after this many.
const tries_a_step = 4

pub type Builders { resting_until: F32 = 0 }

pub fn Builders.new() -> Builders { Builders {} }

// Builds at most one field.
pub fn Builders.work(edit self, edit estate: Estate, now: F32) {
  if now < @resting_until { return }
  for _ in 0..tries_a_step {
    site = next_site(estate, now) else return
    if estate.build_at(site, now) {
      @resting_until = now + 1 / fields_a_second
      return
    }
  }
}

// The site that's nearest to its own spring, among those that the water has reached.
fn next_site(estate: Estate, now: F32) -> Site? {
  estate.sites.filter(site => site.wet_at <= now).min_by(site => {
    (center_of(site.inlet.to) - center_of(estate.hillside.springs[site.spring])).length()
  })
}
