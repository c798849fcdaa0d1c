// Changing the ground, the springs or the flow, with as many of the fields as can stay.
part of estate

// For a new mountain, or work that comes back. Its sites stay as they are.
pub fn Estate.replace_with(edit self, take other: Estate) {
  claim identical(self, Estate { ..other, revision: old @revision + 1 })

  self = Estate { ..other, revision: @revision + 1 }
}

// Each change below ends with this, so that the builders and the picture both catch up with it.
fn Estate.begin_revision(edit self) {
  claim identical(self, Estate { ..old self, sites: @sites, revision: old @revision + 1 })

  @reopen_sites()
  @revision += 1
}

// Marks a spring on open ground near a place. Returns false if there's no room for a field below
// it.
pub fn Estate.add_spring(edit self, place: Vec2) -> Bool {
  claim @hillside.keeps_fields_of(old @hillside) and @flow == old @flow
  claim @hillside.springs.size == old @hillside.springs.size + Int(result)
  claim every k, cell in old @hillside.springs {
    @hillside.springs[k] == cell and identical(@routes[k], (old @routes)[k])
  }

  cell = @survey.spring_site(@hillside, place) else return false
  @hillside.add_spring(cell, @flow)
  @routes.push(Route())
  @begin_revision()
  true
}

pub fn Estate.remove_spring(edit self, cell: Cell) {
  claim @flow == old @flow and @keeps_routes_of(old self, cell)
  claim every other: Cell {
    @hillside.springs.has(other) == ((old @hillside).springs.has(other) and other != cell)
  }

  claim @hillside.springs.size
    == old @hillside.springs.size - Int((old @hillside).springs.has(cell))
  claim @hillside.ground == old @hillside.ground and is_salvaged(@hillside, old @hillside, [])

  // It takes no field that another spring was watering.
  claim every field in 0..old @hillside.fields.size {
    spring_of(field, old @hillside) == cell or has_stayed(field, @hillside, old @hillside)
  }

  var springs = @hillside.springs, routes = @routes
  if springs.find(cell) is some(spring) {
    springs.remove(spring)
    routes.remove(spring)
  }

  @remake(@hillside.ground, springs, routes, @flow, [])
}

pub fn Estate.set_flow(edit self, flow: Size) {
  claim @flow == flow
    and @hillside.springs == old @hillside.springs
    and identical(@routes, old @routes)
  claim @hillside.ground == old @hillside.ground and is_salvaged(@hillside, old @hillside, [])
  claim spares_bystanders(@hillside, old @hillside, [])

  // Turning it up takes no field, and nor does turning it down while every spring has enough.
  claim if flow >= old @flow or (old @hillside).water.can_do_with(flow) {
    @hillside.keeps_fields_of(old @hillside)
  }

  if @hillside.water.can_do_with(flow) {
    @hillside.set_flow(flow)
    @flow = flow
    @begin_revision()
  } else {
    @remake(@hillside.ground, @hillside.springs, @routes, flow, [])
  }
}

// The fields on these cells are lost.
pub fn Estate.reshape(edit self, heights: [(Cell, Height)]) {
  spec cells = heights.map(((cell, _)) => cell)
  claim @has_springs_of(old self) and identical(@routes, old @routes)
  claim every cell: Cell {
    cells.has(cell) or @hillside.ground[cell] == (old @hillside).ground[cell]
  }

  claim is_salvaged(@hillside, old @hillside, cells)
  claim spares_bystanders(@hillside, old @hillside, cells)

  var ground = @hillside.ground
  for (cell, height) in heights {
    ground[cell] = height
    @survey.measure(cell, height)
  }

  @remake(ground, @hillside.springs, @routes, @flow, heights.map(((cell, _)) => cell))
}

// The same, but it goes round the fields and the ground that their walls stand on.
pub fn Estate.reshape_wild(edit self, heights: [(Cell, Height)]) {
  claim @hillside.has_fields_of(old @hillside)
  claim @has_springs_of(old self) and identical(@routes, old @routes)

  // Each cell that's clear of the fields gets the last height that's given for it, and no other
  // cell moves.
  claim every k, (cell, height) in heights {
    if @hillside.is_clear_of_fields(cell) and every later in heights[k + 1..] { later.0 != cell } {
      @hillside.ground[cell] == height
    }
  }

  claim every cell: Cell {
    @hillside.ground[cell] == (old @hillside).ground[cell]
      or (@hillside.is_clear_of_fields(cell) and any given in heights { given.0 == cell })
  }

  // A dab that moves no ground changes nothing at all.
  claim if every (cell, height) in heights {
    height == (old @hillside).ground[cell] or not (old @hillside).is_clear_of_fields(cell)
  } {
    identical(self, old self)
  }

  var has_moved = false
  for (cell, height) in heights {
    if height == @hillside.ground[cell] or not @hillside.is_clear_of_fields(cell) { continue }
    @hillside.set_height(cell, height)
    @survey.measure(cell, height)
    has_moved = true
  }

  // The sites are part of the work, which a dab that moves no ground has to leave as it was.
  if has_moved { @begin_revision() }
}

// Reshaping can leave a spring with nowhere to flow, and it then breaks out again close by.
pub fn Estate.move_idle_springs(edit self) {
  claim @hillside.keeps_fields_of(old @hillside) and @flow == old @flow
  claim identical(@routes, old @routes)

  for spring in 0..@hillside.springs.size {
    if @hillside.water.is_idle(spring) { @find_outlet(spring) }
  }
}

fn Estate.find_outlet(edit self, spring: Size) {
  claim @hillside.keeps_fields_of(old @hillside) and @flow == old @flow
  claim identical(@routes, old @routes)

  cell = @hillside.springs[spring]
  if @survey.suits_spring(@hillside, cell) { return }
  site = @survey.spring_site(@hillside, center_of(cell)) else return
  @hillside.move_spring(spring, site)

  // Its own cell is open ground now, which can spoil the site that was found.
  if not @survey.suits_spring(@hillside, site) { @hillside.move_spring(spring, cell) }
  @begin_revision()
}

// Starts again from this ground and these springs, with every field that can be kept and has no
// cleared cell.
fn Estate.remake(
  edit self,
  take ground: List<Height>,
  take springs: List<Cell>,
  take routes: List<Route>,
  flow: Size,
  cleared: [Cell],
) {
  proved require routes.size == springs.size
  proved require every cell in springs { @hillside.springs.has(cell) }
  claim @hillside.ground == ground and @hillside.springs == springs and @flow == flow
  claim identical(@routes, routes)
  claim is_salvaged(@hillside, old @hillside, cleared)
  claim spares_bystanders(@hillside, old @hillside, cleared)

  before = replace(edit @hillside, Hillside(ground))
  @flow = flow
  @routes = routes
  for cell in springs { @hillside.add_spring(cell, flow) }
  @layouts = salvage.rebuild(edit @hillside, before, cleared).map(field => @layouts[field])
  @begin_revision()
}
