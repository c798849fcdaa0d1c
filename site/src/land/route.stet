// A line of stakes that a spring is to be led along.
import bytes { Bytes }
import shading { Vec2 }
import ../rules/grid
import ../rules/hillside { thirst }
import ./site { Site }
import ./survey { largest_field }

// A spring with this many liters a day to spare could water any field.
pub const ample_water = largest_field * thirst

// In meters.
const stake_spacing: F32 = 11

// Water can't be led uphill, so a stake that isn't reached in this many fields is given up.
const fields_a_stake = 4

const most_stakes = 80

// The first `passed` stakes are done with, and `fields_built` have been built toward the next. If
// the spring is spent, `left_over` is the water that it had to spare when it could build no more.
// A route `is_blocked` once any of its stakes were given up, for want of anywhere to build.
pub type Route {
  pub readonly stakes: List<Vec2> = [],
  pub readonly passed: Size = 0,
  pub readonly is_blocked: Bool = false,
  fields_built: Int = 0,
  left_over: Size? = none,
}
  claim if @left_over is some(liters) { liters < ample_water }

pub Route is Bytes

pub fn Route.new() -> Route { Route {} }

// A drag can leave the window, so a stake may be off either side of the map.
pub fn Route.is_within_limits(self) -> Bool {
  for k in 1..@stakes.size {
    if (@stakes[k] - @stakes[k - 1]).length() < stake_spacing { return false }
  }

  @passed <= @stakes.size <= most_stakes
    and 0 <= @fields_built < fields_a_stake
    and @stakes.all(stake => stake.x.is_finite() and 0 <= stake.y < F32(grid.rows))
}

// A spent spring is still spent, so its next stakes wait from the start.
pub fn Route.clear(edit self) { self = Route { left_over: @left_over } }

// Adds a stake, unless it's close to the last one. The first is measured from the spring.
pub fn Route.lead_to(edit self, place: Vec2, spring: Vec2) {
  last = @stakes.last() else spring
  if @stakes.size < most_stakes and (place - last).length() >= stake_spacing { @stakes.push(place) }
}

pub fn Route.stakes_ahead(self) -> List<Vec2> { @stakes[@passed..] }

pub fn Route.is_waiting(self) -> Bool { @passed < @stakes.size and @left_over is not none }

// Whether the spring is spent, and has gained nothing since if it has this much to spare.
pub fn Route.is_dry(self, spare: Size) -> Bool { @left_over is some(liters) and spare <= liters }

// Whether it has the same stakes as an earlier route, and has got at least as far along them.
pub fn Route.has_only_advanced_from(self, before: Route) -> Bool {
  @stakes == before.stakes and (@passed, @fields_built) >= (before.passed, before.fields_built)
}

// The site that's nearest to the next stake.
pub fn Route.next_site(self, sites: [Site]) -> Site? {
  stake = try @stakes.get(@passed)
  sites.min_by(site => site.distance(stake))
}

// Counts a field that was built when the spring had this much to spare, and that left these sites.
pub fn Route.count_field(edit self, sites: [Site], spare: Size) {
  claim identical(@stakes, old @stakes) and if old @is_dry(spare) { identical(self, old self) }

  if @is_dry(spare) { return }
  @left_over = none
  if @passed < @stakes.size { @fields_built += 1 }
  @pass_stakes(sites)
}

// A stake in the middle of a broad field has no site beside it. If the water has just run out,
// that one has been reached all the same, and has nothing to wait for.
pub fn Route.pass_flooded(edit self, is_flooded: fn(Vec2) -> Bool) {
  claim identical(@stakes, old @stakes)
  claim if old @left_over is not none { identical(self, old self) }

  if @left_over is not none { return }
  while @stakes.get(@passed) is some(stake) and is_flooded(stake) { @pass_one() }
}

// Decides whether the stakes ahead are followed, wait or are given up.
pub fn Route.review(edit self, sites: [Site], spare: Size) {
  claim identical(@stakes, old @stakes)
  claim if spare < ample_water { @passed == old @passed } else { not @is_waiting() }
  claim if old @is_dry(spare) or (sites.is_empty() and spare < ample_water) { @is_dry(spare) }

  if spare < ample_water {
    if sites.is_empty() { @left_over = spare }
    return
  }

  @left_over = none
  if sites.is_empty() { @give_up() } else { @pass_stakes(sites) }
}

fn Route.pass_stakes(edit self, sites: [Site]) {
  while @stakes.get(@passed) is some(stake) {
    is_reached = sites.any(site => site.distance(stake) <= stake_spacing / 2)
    if not is_reached and @fields_built < fields_a_stake { return }
    @pass_one()
  }
}

fn Route.pass_one(edit self) {
  @passed += 1
  @fields_built = 0
}

fn Route.give_up(edit self) {
  if @passed < @stakes.size { @is_blocked = true }
  @passed = @stakes.size
  @fields_built = 0
}
