// The hillside as its builders know it: where they could build next, where each spring is being
// led, and when each field was begun. They only propose fields. The hillside's own rules decide.
import shading { Vec2, random }
import ../rules/grid { Cell, Height }
import ../rules/hillside { Hillside, Refusal }
import ./layout { Layout }
import ./places { cell_near, center_of }
import ./route { Route, ample_water }
import ./salvage { has_stayed, is_salvaged, spares_bystanders, spring_of }
import ./site { Site, add_along_field, add_around_springs }
import ./survey { Survey, largest_field, longest_radius, shortest_radius, smallest_field }
import ./work { Circle, FieldRecord, SiteRecord, Work }

// `flow` is in liters a day. `remakes` counts the changes to the ground or the springs, and between
// those, fields are only added.
pub type Estate {
  pub readonly hillside: Hillside,
  pub readonly survey: Survey,
  pub readonly flow: Size,
  pub readonly layouts: List<Layout> = [],
  pub readonly routes: List<Route> = [],
  pub readonly sites: List<Site> = [],
  pub readonly remakes: Int = 0,
}
  claim @layouts.size == @hillside.fields.size
  // Each spring has a route of its own, which has no stakes until it's led.
  claim @routes.size == @hillside.springs.size
  // Every spring has the flow that was chosen.
  claim @hillside.flows_at(@flow)

pub fn Estate.new(ground: [Height], flow: Size) -> Estate {
  claim result.flow == flow and result.hillside.springs.is_empty()

  Estate { hillside: Hillside(ground), survey: Survey(ground), flow }
}

// In liters a day.
pub fn Estate.spare(self, spring: Size) -> Size { @hillside.water.supplies[spring].spare }

// Whether it has the same springs as an earlier estate, with the same flow and stakes.
pub spec fn Estate.has_springs_of(self, before: Estate) -> Bool {
  @hillside.springs == before.hillside.springs
    and @flow == before.flow
    and every k, route in before.routes { identical(@routes[k].stakes, route.stakes) }
}

// Whether each spring of an earlier estate is still in its place with its route, except for one.
pub spec fn Estate.keeps_routes_of(self, before: Estate, except: Cell?) -> Bool {
  every k, cell in before.hillside.springs {
    except == cell
      or (@hillside.springs.find(cell) is some(spring)
        and identical(@routes[spring], before.routes[k]))
  }
}

// Whether the stakes that were waiting in an earlier estate all still wait, unless their spring had
// water: either enough for any field, or more than was left over, of which it has used some.
pub spec fn Estate.keeps_waiting_stakes_of(self, before: Estate) -> Bool {
  every k, route in before.routes {
    (had, has) = (before.spare(k), @spare(k))
    has <= had
      and if route.is_waiting() and had < ample_water and (has == had or route.is_dry(had)) {
        @routes[k].is_waiting()
          and @routes[k].passed == route.passed
          and if route.is_dry(had) { @routes[k].is_dry(has) }
      }
  }
}

// ## Putting work by

// Fields that come back were begun at least this many seconds before time began, so they show
// finished.
const long_ago: F32 = 60

pub fn Estate.work(self, seed: Int) -> Work {
  claim result.describes(@hillside) and identical(result.routes, @routes)

  Work {
    seed,
    flow: @flow,
    ground: @hillside.ground,
    springs: @hillside.springs,
    routes: @routes,
    fields: List.filled_by(@hillside.fields.size, field => FieldRecord.of(@hillside, field)),
    circles: @layouts.map(layout => Circle { center: layout.center, radius: layout.radius }),
    sites: @sites.map(site => SiteRecord { inlet: site.inlet, spring: site.spring }),
  }
}

// It fails with a Refusal if the work breaks a rule of the hillside.
pub fn Estate.of(work: Work) -> Estate {
  claim if succeeds { identical(result.work(work.seed), work) }

  // It never refuses work that an estate put by.
  claim every before: Estate {
    if identical(before.work(work.seed), work) { succeeds }
  }

  (hillside, count) = (work.hillside(), work.circles.size)
  if work.routes.size != work.springs.size or count != work.fields.size { fail Refusal.bad_plot }
  Estate {
    hillside,
    survey: Survey(work.ground),
    flow: work.flow,
    // The picture goes by which of two fields was begun first.
    layouts: List.filled_by(count, field => Layout {
      center: work.circles[field].center,
      radius: work.circles[field].radius,
      begun: F32(field - count) - long_ago,
    }),
    routes: work.routes,
    sites: work.sites.map(site => Site { inlet: site.inlet, spring: site.spring, wet_at: 0 }),
  }
}

// ## Leading a spring

pub fn Estate.clear_route(edit self, cell: Cell) {
  claim identical(self, Estate { ..old self, routes: @routes }) and @keeps_routes_of(old self, cell)

  if @hillside.springs.find(cell) is some(spring) { @routes[spring].clear() }
}

pub fn Estate.lead(edit self, cell: Cell, place: Vec2) {
  claim identical(self, Estate { ..old self, routes: @routes }) and @keeps_routes_of(old self, cell)

  if @hillside.springs.find(cell) is some(spring) {
    @routes[spring].lead_to(place, center_of(cell))
  }
}

pub fn Estate.stakes_ahead(self, with_waiting: Bool = true) -> List<Vec2> {
  @routes
    .filter(route => with_waiting or not route.is_waiting())
    .flat_map(route => route.stakes_ahead())
}

pub fn Estate.has_waiting_stakes(self) -> Bool { @routes.any(route => route.is_waiting()) }

// Whether each of these earlier routes that was waiting has got no farther, and can't until its
// spring gains water.
pub fn Estate.still_waits_at(self, routes: [Route]) -> Bool {
  require routes.size == @routes.size

  for k, route in routes {
    if not route.is_waiting() { continue }
    if @routes[k].passed != route.passed or not @routes[k].is_dry(@spare(k)) { return false }
  }

  true
}

pub fn Estate.blocked_routes(self) -> Size { @routes.count(route => route.is_blocked) }

fn Estate.sites_of(self, spring: Size) -> List<Site> {
  @sites.filter(site => site.spring == spring)
}

pub fn Estate.review_routes(edit self) {
  claim identical(self, Estate { ..old self, routes: @routes }) and @has_springs_of(old self)
  claim @keeps_waiting_stakes_of(old self)

  for spring, supply in @hillside.water.supplies {
    sites = @sites_of(spring)
    if sites.is_empty() and supply.spare < ample_water {
      @routes[spring].pass_flooded(stake => is_watered_by(spring, stake, @hillside))
    }

    @routes[spring].review(sites, supply.spare)
  }
}

fn is_watered_by(spring: Size, place: Vec2, hillside: Hillside) -> Bool {
  hillside.owners[cell_near(place)] is some(field) and hillside.water.shares[field].spring == spring
}

pub fn Estate.next_site(self, spring: Size) -> Site? {
  @routes[spring].next_site(@sites_of(spring))
}

// Of the next sites on the routes that aren't waiting, the one that the water gets to first.
pub fn Estate.site_on_route(self) -> Site? {
  var next = List<Site>()
  for spring, route in @routes {
    if not route.is_waiting() and @next_site(spring) is some(site) { next.push(site) }
  }

  next.min_by(site => site.wet_at)
}

// ## Building

// Tries a long field at this site, and then shorter ones. Returns whether one was built.
pub fn Estate.build_at(edit self, site: Site, now: F32) -> Bool {
  claim @hillside.keeps_fields_of(old @hillside) and @has_springs_of(old self)
  claim @keeps_waiting_stakes_of(old self)

  @sites.retain(other => other != site)
  longest = 20 + random(site.inlet.to) * (longest_radius - 20)
  for radius in [longest, longest * 0.7, longest * 0.45, shortest_radius] {
    cells = @survey.stake_out(@hillside, site.inlet.to, radius)
    if cells.size < smallest_field { return false }
    if cells.size > largest_field { continue }
    @hillside.build(cells, site.inlet) catch _ { continue }
    @layouts.push(Layout { center: center_of(site.inlet.to), radius, begun: now })
    @add_sites(@layouts.size - 1)
    @count_field(@layouts.size - 1)
    @drop_spent_sites()
    return true
  }

  false
}

fn Estate.add_sites(edit self, field: Size) {
  claim identical(self, Estate { ..old self, sites: @sites })

  add_along_field(edit @sites, field, @layouts[field], @hillside, @survey)
}

// The field that takes a spring's last water can still reach a stake, so this comes before that
// spring's sites are dropped.
fn Estate.count_field(edit self, field: Size) {
  share = @hillside.water.shares[field]
  sites = @sites_of(share.spring).filter(site => @hillside.is_free(site.inlet.to))
  @routes[share.spring].count_field(sites, @spare(share.spring) + share.need)
}

fn Estate.drop_spent_sites(edit self) { @sites.retain(site => site.is_worth_trying(@hillside)) }

// New ground or new water may suit a site that was given up, so every one is tried again.
fn Estate.reopen_sites(edit self) {
  claim identical(self, Estate { ..old self, sites: @sites, remakes: old @remakes + 1 })

  @sites.clear()
  add_around_springs(edit @sites, @hillside)
  for field in 0..@layouts.size { @add_sites(field) }
  @drop_spent_sites()
  @remakes += 1
}

// ## Changing the land

// Marks a spring on open ground near a place. Returns false if there's no room for a field below
// it.
pub fn Estate.add_spring(edit self, place: Vec2) -> Bool {
  claim @hillside.keeps_fields_of(old @hillside) and @flow == old @flow
  claim @hillside.springs.size == old @hillside.springs.size + Int(result)
  claim every k, cell in old @hillside.springs {
    @hillside.springs[k] == cell and identical(@routes[k], (old @routes)[k])
  }

  cell = @survey.spring_site(@hillside, place) else return false
  @hillside.add_spring(cell, @flow)
  @routes.push(Route())
  @reopen_sites()
  true
}

pub fn Estate.remove_spring(edit self, cell: Cell) {
  claim @flow == old @flow and @keeps_routes_of(old self, cell)
  claim every other: Cell {
    @hillside.springs.has(other) == ((old @hillside).springs.has(other) and other != cell)
  }

  claim @hillside.springs.size
    == old @hillside.springs.size - Int((old @hillside).springs.has(cell))
  claim @hillside.ground == old @hillside.ground and is_salvaged(@hillside, old @hillside, [])

  // It takes no field that another spring was watering.
  claim every field in 0..old @hillside.fields.size {
    spring_of(field, old @hillside) == cell or has_stayed(field, @hillside, old @hillside)
  }

  var springs = @hillside.springs, routes = @routes
  if springs.find(cell) is some(spring) {
    springs.remove(spring)
    routes.remove(spring)
  }

  @remake(@hillside.ground, springs, routes, @flow, [])
}

pub fn Estate.set_flow(edit self, flow: Size) {
  claim @flow == flow
    and @hillside.springs == old @hillside.springs
    and identical(@routes, old @routes)
  claim @hillside.ground == old @hillside.ground and is_salvaged(@hillside, old @hillside, [])
  claim spares_bystanders(@hillside, old @hillside, [])

  // Turning it up takes no field, and nor does turning it down while every spring has enough.
  claim if flow >= old @flow or (old @hillside).water.can_do_with(flow) {
    @hillside.keeps_fields_of(old @hillside)
  }

  if @hillside.water.can_do_with(flow) {
    @hillside.set_flow(flow)
    @flow = flow
    @reopen_sites()
  } else {
    @remake(@hillside.ground, @hillside.springs, @routes, flow, [])
  }
}

// The fields on these cells are lost.
pub fn Estate.reshape(edit self, heights: [(Cell, Height)]) {
  spec cells = heights.map(((cell, _)) => cell)
  claim @has_springs_of(old self) and identical(@routes, old @routes)
  claim every cell: Cell {
    cells.has(cell) or @hillside.ground[cell] == (old @hillside).ground[cell]
  }

  claim is_salvaged(@hillside, old @hillside, cells)
  claim spares_bystanders(@hillside, old @hillside, cells)

  var ground = @hillside.ground
  for (cell, height) in heights {
    ground[cell] = height
    @survey.measure(cell, height)
  }

  @remake(ground, @hillside.springs, @routes, @flow, heights.map(((cell, _)) => cell))
}

// The same, but it goes round the fields and the ground that their walls stand on.
pub fn Estate.reshape_wild(edit self, heights: [(Cell, Height)]) {
  claim @hillside.has_fields_of(old @hillside)
  claim @has_springs_of(old self) and identical(@routes, old @routes)

  // Each cell that's clear of the fields gets the last height that's given for it, and no other
  // cell moves.
  claim every k, (cell, height) in heights {
    if @hillside.is_clear_of_fields(cell) and every later in heights[k + 1..] { later.0 != cell } {
      @hillside.ground[cell] == height
    }
  }

  claim every cell: Cell {
    @hillside.ground[cell] == (old @hillside).ground[cell]
      or (@hillside.is_clear_of_fields(cell) and any given in heights { given.0 == cell })
  }

  // A dab that moves no ground changes nothing at all.
  claim if every (cell, height) in heights {
    height == (old @hillside).ground[cell] or not (old @hillside).is_clear_of_fields(cell)
  } {
    identical(self, old self)
  }

  var has_moved = false
  for (cell, height) in heights {
    if height == @hillside.ground[cell] or not @hillside.is_clear_of_fields(cell) { continue }
    @hillside.set_height(cell, height)
    @survey.measure(cell, height)
    has_moved = true
  }

  // The sites are part of the work, which a dab that moves no ground has to leave as it was.
  if has_moved { @reopen_sites() }
}

// Reshaping can leave a spring with nowhere to flow, and it then breaks out again close by.
pub fn Estate.move_idle_springs(edit self) {
  claim @hillside.keeps_fields_of(old @hillside) and @flow == old @flow
  claim identical(@routes, old @routes)

  for spring in 0..@hillside.springs.size {
    if @hillside.water.is_idle(spring) { @find_outlet(spring) }
  }
}

fn Estate.find_outlet(edit self, spring: Size) {
  claim @hillside.keeps_fields_of(old @hillside) and @flow == old @flow
  claim identical(@routes, old @routes)

  cell = @hillside.springs[spring]
  if @survey.suits_spring(@hillside, cell) { return }
  site = @survey.spring_site(@hillside, center_of(cell)) else return
  @hillside.move_spring(spring, site)

  // Its own cell is open ground now, which can spoil the site that was found.
  if not @survey.suits_spring(@hillside, site) { @hillside.move_spring(spring, cell) }
  @reopen_sites()
}

// Starts again from this ground and these springs, with every field that can be kept and has no
// cleared cell.
fn Estate.remake(
  edit self,
  take ground: List<Height>,
  take springs: List<Cell>,
  take routes: List<Route>,
  flow: Size,
  cleared: [Cell],
) {
  proved require routes.size == springs.size
  proved require every cell in springs { @hillside.springs.has(cell) }
  claim @hillside.ground == ground and @hillside.springs == springs and @flow == flow
  claim identical(@routes, routes)
  claim is_salvaged(@hillside, old @hillside, cleared)
  claim spares_bystanders(@hillside, old @hillside, cleared)

  before = replace(edit @hillside, Hillside(ground))
  @flow = flow
  @routes = routes
  for cell in springs { @hillside.add_spring(cell, flow) }
  @layouts = salvage.rebuild(edit @hillside, before, cleared).map(field => @layouts[field])
  @reopen_sites()
}
