// The pace of the work, and where it goes next.
import ./estate { Estate }
import ./places { center_of }
import ./site { Site }

const fields_a_second: F32 = 4

// Many sites come to nothing, and each takes time to survey, so a step gives up after this many.
const tries_a_step = 4

pub type Builders { resting_until: F32 = 0 }

pub fn Builders.new() -> Builders { Builders {} }

spec fn does_no_harm(after: Estate, before: Estate) -> Bool {
  after.hillside.keeps_fields_of(before.hillside)
    and after.has_springs_of(before)
    and after.keeps_waiting_stakes_of(before)
}

// Builds at most one field.
pub fn Builders.carry_on(edit self, edit estate: Estate, now: F32) {
  claim does_no_harm(estate, old estate)

  if now < @resting_until { return }
  estate.review_routes()
  if build_for_waiting(edit estate, now) or build_next(edit estate, now) {
    @resting_until = now + 1 / fields_a_second
  }
}

// A change can give a spent spring hundreds of sites again, with too little water for nearly all of
// them. So where its stakes wait, it has tries of its own, and uses up no other spring's.
fn build_for_waiting(edit estate: Estate, now: F32) -> Bool {
  claim does_no_harm(estate, old estate)

  for spring in 0..estate.routes.size {
    if not estate.routes[spring].is_waiting() { continue }
    for _ in 0..tries_a_step {
      site = estate.next_site(spring) else break
      if site.wet_at > now { break }
      if estate.build_at(site, now) { return true }
    }
  }

  false
}

// They wait for the water to get to a site on a route, so as not to spend it elsewhere.
fn build_next(edit estate: Estate, now: F32) -> Bool {
  claim does_no_harm(estate, old estate)

  for _ in 0..tries_a_step {
    site = estate.site_on_route() else site_nearest_water(estate, now) else break
    if site.wet_at > now { break }
    if estate.build_at(site, now) { return true }
  }

  false
}

// With no stakes ahead, the fields spread out from each spring and the route that it was led along.
fn site_nearest_water(estate: Estate, now: F32) -> Site? {
  ready =
    estate.sites.filter(site => site.wet_at <= now and not estate.routes[site.spring].is_waiting())
  ready.min_by(site => {
    var nearest = site.distance(center_of(estate.hillside.springs[site.spring]))
    for stake in estate.routes[site.spring].stakes { nearest = min(nearest, site.distance(stake)) }

    nearest
  })
}
