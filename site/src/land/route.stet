// A line of stakes that a spring is to be led along.
import shading { Vec2 }
import ./estate { Site }

// In meters.
const stake_spacing: F32 = 11

// Water can't be led uphill, so a stake that isn't reached in this many fields is given up.
const fields_a_stake = 4

const most_stakes = 80

// The first `passed` stakes are done with, and `fields_built` have been built toward the next.
pub type Route { pub readonly stakes: List<Vec2> = [], passed: Size = 0, fields_built: Int = 0 }

pub fn Route.new() -> Route { Route {} }

// Adds a stake, unless it's close to the last one. The first is measured from the spring.
pub fn Route.lead_to(edit self, place: Vec2, spring: Vec2) {
  last = @stakes.last() else spring
  if @stakes.size < most_stakes and (place - last).length() >= stake_spacing { @stakes.push(place) }
}

pub fn Route.stakes_ahead(self) -> List<Vec2> { @stakes[@passed..] }

pub fn Route.count_field(edit self) {
  if @passed < @stakes.size { @fields_built += 1 }
}

// Passes the stakes that are reached or given up, and returns the site that's nearest to the next.
pub fn Route.next_site(edit self, sites: [Site]) -> Site? {
  while @stakes.get(@passed) is some(stake) {
    if sites.min_by(site => site.distance(stake)) is some(site)
        and site.distance(stake) > stake_spacing / 2
        and @fields_built < fields_a_stake {
      return site
    }

    @passed += 1
    @fields_built = 0
  }

  none
}
