// The pace of the work, and where it goes next.
import shading { Vec2 }
import ../rules/grid { Cell }
import ./estate { Estate, Site }
import ./places { center_of }

const fields_a_second: F32 = 4

// Many sites come to nothing, and each takes time to survey, so a step gives up after this many.
const tries_a_step = 4

// In meters.
const stake_spacing: F32 = 11

// Water can't be led uphill, so a stake that isn't reached in this many fields is given up.
const fields_a_stake = 4

const most_stakes = 80

// A line of stakes that a spring is to be led along. The first `passed` are done with, and
// `fields_built` have been built toward the next.
data Route { spring: Cell, stakes: List<Vec2> = [], passed: Size = 0, fields_built: Int = 0 }

pub type Builders { route: Route? = none, resting_until: F32 = 0 }

pub fn Builders.new() -> Builders { Builders {} }

pub fn Builders.begin_route(edit self, spring: Cell) { @route = Route { spring } }

// Adds a stake to the route, unless it's close to the last one.
pub fn Builders.lead_to(edit self, place: Vec2) {
  if edit @route is some(route) and route.stakes.size < most_stakes {
    last = route.stakes.last() else center_of(route.spring)
    if (place - last).length() >= stake_spacing { route.stakes.push(place) }
  }
}

pub fn Builders.stakes_ahead(self) -> List<Vec2> {
  route = @route else return []
  route.stakes[route.passed..]
}

// Builds at most one field.
pub fn Builders.work(edit self, edit estate: Estate, now: F32) {
  claim estate.hillside.keeps_fields_of(old estate.hillside) and estate.has_springs_of(old estate)

  if now < @resting_until { return }
  for _ in 0..tries_a_step {
    site = @site_on_route(estate) else @site_nearest_water(estate, now) else return
    if site.wet_at > now { return }
    if estate.build_at(site, now) {
      if edit @route is some(route) and route.passed < route.stakes.size { route.fields_built += 1 }
      @resting_until = now + 1 / fields_a_second
      return
    }
  }
}

// The led spring's site that's nearest to the next stake. The builders wait for the water to get
// there, so as not to spend it elsewhere.
fn Builders.site_on_route(edit self, estate: Estate) -> Site? {
  edit route = @route else return none
  sites = estate.sites.filter(site => estate.hillside.springs[site.spring] == route.spring)
  while route.stakes.get(route.passed) is some(stake) {
    nearest = sites.min_by(site => distance(site, stake))
    if nearest is some(site)
        and distance(site, stake) > stake_spacing / 2
        and route.fields_built < fields_a_stake {
      return site
    }

    route.passed += 1
    route.fields_built = 0
  }

  none
}

// Otherwise the fields spread out from each spring, and from the route that one was led along.
fn Builders.site_nearest_water(self, estate: Estate, now: F32) -> Site? {
  estate.sites.filter(site => site.wet_at <= now).min_by(site => {
    spring = estate.hillside.springs[site.spring]
    var nearest = distance(site, center_of(spring))
    if @route is some(route) and route.spring == spring {
      for stake in route.stakes { nearest = min(nearest, distance(site, stake)) }
    }

    nearest
  })
}

fn distance(site: Site, place: Vec2) -> F32 { (center_of(site.inlet.to) - place).length() }
