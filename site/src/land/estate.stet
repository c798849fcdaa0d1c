// The hillside as its builders know it: where they could build next, and when each field was begun.
// They only propose fields. The hillside's own rules decide.
import shading { Vec2, random }
import ../rules/grid { Cell, Height }
import ../rules/hillside { Hillside, Spillway, thirst }
import ./layout { Layout }
import ./places { center_of }
import ./salvage
import ./survey { Survey, shortest_radius }

// In square meters.
const smallest_field = 9
const largest_field = 800

// A place where water could be let into free ground, once it has got there at `wet_at`.
pub data Site { inlet: Spillway, spring: Size, wet_at: F32 }

// There's a layout for each field. `flow` is each spring's, in liters a day. `remakes` counts the
// changes to the ground or the springs, and between those, fields are only added.
pub type Estate {
  pub readonly hillside: Hillside,
  pub readonly survey: Survey,
  pub readonly flow: Size,
  pub readonly layouts: List<Layout> = [],
  pub readonly sites: List<Site> = [],
  pub readonly remakes: Int = 0,
}

pub fn Estate.new(ground: [Height], flow: Size) -> Estate {
  Estate { hillside: Hillside(ground), survey: Survey(ground), flow }
}

// ## Building

// Tries a long field at this site, and then shorter ones. Returns whether one was built.
pub fn Estate.build_at(edit self, site: Site, now: F32) -> Bool {
  @sites.retain(other => other != site)
  longest = 20 + random(site.inlet.to) * 26
  for radius in [longest, longest * 0.7, longest * 0.45, shortest_radius] {
    cells = @survey.stake_out(@hillside, site.inlet.to, radius)
    if cells.size < smallest_field { return false }
    if cells.size > largest_field { continue }
    @hillside.build(cells, site.inlet) catch _ { continue }
    @layouts.push(Layout { center: center_of(site.inlet.to), radius, begun: now })
    @add_sites(@layouts.size - 1)
    @drop_spent_sites()
    return true
  }

  false
}

// A scattering of the places along a field's edge is plenty to choose from.
fn Estate.add_sites(edit self, field: Size) {
  spring = @hillside.water.shares[field].spring
  for patch in @hillside.fields[field].terrace.patches {
    from = patch.cell
    if from % 3 != 0 { continue }
    for to in grid.around(from) {
      if @hillside.owners[to] is none and @survey.tier(to) <= @survey.tier(from) {
        @sites.push(Site {
          inlet: Spillway { from, to },
          spring,
          wet_at: @layouts[field].wet_at(center_of(from)),
        })
      }
    }
  }
}

fn Estate.drop_spent_sites(edit self) {
  @sites.retain(site => {
    @hillside.is_free(site.inlet.to)
      and @hillside.water.supplies[site.spring].spare >= smallest_field * thirst
  })
}

// ## Changing the land

// Marks a spring on open ground near a place. Returns false if there's no room for a field below
// it.
pub fn Estate.add_spring(edit self, place: Vec2) -> Bool {
  cell = @survey.spring_site(@hillside, place) else return false
  @remake(@hillside.ground, @hillside.springs + [cell], [])
  true
}

pub fn Estate.remove_spring(edit self, cell: Cell) {
  @remake(@hillside.ground, @hillside.springs.filter(other => other != cell), [])
}

pub fn Estate.set_flow(edit self, flow: Size) {
  @flow = flow
  @remake(@hillside.ground, @hillside.springs, [])
}

// The fields on these cells are lost.
pub fn Estate.reshape(edit self, heights: [(Cell, Height)]) {
  var ground = @hillside.ground
  for (cell, height) in heights {
    ground[cell] = height
    @survey.measure(cell, height)
  }

  @remake(ground, @hillside.springs, heights.map(((cell, _)) => cell))
}

// Reshaping can leave a spring with nowhere to flow, and it then breaks out again close by.
pub fn Estate.move_idle_springs(edit self) {
  for cell in copy @hillside.springs {
    if @hillside.fields.any(field => field.inlet.from == cell) { continue }
    if @survey.spring_site(@hillside, center_of(cell)) is none { continue }
    @remove_spring(cell)
    _ = @add_spring(center_of(cell))
  }
}

// Starts again from this ground and these springs, with every field that can be kept and has no
// cleared cell.
fn Estate.remake(edit self, take ground: List<Height>, take springs: List<Cell>, cleared: [Cell]) {
  before = replace(edit @hillside, Hillside(ground))
  @sites.clear()
  for spring, from in springs {
    @hillside.add_spring(from, @flow)
    for to in grid.around(from) {
      @sites.push(Site { inlet: Spillway { from, to }, spring, wet_at: 0 })
    }
  }

  lost = Set.of(cleared.filter_map(cell => before.owners[cell]))
  wanted =
    List.filled_by(before.fields.size, field => Size(field)).filter(field => not lost.has(field))
  @layouts = salvage.rebuild(edit @hillside, before.fields, wanted).map(field => @layouts[field])
  for field in 0..@layouts.size { @add_sites(field) }
  @drop_spent_sites()
  @remakes += 1
}
