// Leading springs: setting their stakes, and choosing the sites that follow them.
part of estate

pub fn Estate.clear_route(edit self, cell: Cell) {
  claim identical(self, Estate { ..old self, routes: @routes }) and @keeps_routes_of(old self, cell)

  if @hillside.springs.find(cell) is some(spring) { @routes[spring].clear() }
}

pub fn Estate.lead(edit self, cell: Cell, place: Vec2) {
  claim identical(self, Estate { ..old self, routes: @routes }) and @keeps_routes_of(old self, cell)

  if @hillside.springs.find(cell) is some(spring) {
    @routes[spring].lead_to(place, center_of(cell))
  }
}

pub fn Estate.stakes_ahead(self, with_waiting: Bool = true) -> List<Vec2> {
  @routes
    .filter(route => with_waiting or not route.is_waiting())
    .flat_map(route => route.stakes_ahead())
}

pub fn Estate.has_waiting_stakes(self) -> Bool { @routes.any(route => route.is_waiting()) }

// Whether each of these earlier routes that was waiting has got no farther, and can't until its
// spring gains water.
pub fn Estate.still_waits_at(self, routes: [Route]) -> Bool {
  require routes.size == @routes.size

  for k, route in routes {
    if not route.is_waiting() { continue }
    if @routes[k].passed != route.passed or not @routes[k].is_dry(@spare(k)) { return false }
  }

  true
}

pub fn Estate.blocked_routes(self) -> Size { @routes.count(route => route.is_blocked) }

fn Estate.sites_of(self, spring: Size) -> List<Site> {
  @sites.filter(site => site.spring == spring)
}

pub fn Estate.review_routes(edit self) {
  claim identical(self, Estate { ..old self, routes: @routes }) and @has_springs_of(old self)
  claim @keeps_waiting_stakes_of(old self)

  for spring, supply in @hillside.water.supplies {
    sites = @sites_of(spring)
    if sites.is_empty() and supply.spare < ample_water {
      @routes[spring].pass_flooded(stake => is_watered_by(spring, stake, @hillside))
    }

    @routes[spring].review(sites, supply.spare)
  }
}

fn is_watered_by(spring: Size, place: Vec2, hillside: Hillside) -> Bool {
  hillside.owners[cell_near(place)] is some(field) and hillside.water.shares[field].spring == spring
}

pub fn Estate.next_site(self, spring: Size) -> Site? {
  @routes[spring].next_site(@sites_of(spring))
}

// Of the next sites on the routes that aren't waiting, the one that the water gets to first.
pub fn Estate.site_on_route(self) -> Site? {
  var next = List<Site>()
  for spring, route in @routes {
    if not route.is_waiting() and @next_site(spring) is some(site) { next.push(site) }
  }

  next.min_by(site => site.wet_at)
}
