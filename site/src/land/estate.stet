// The hillside as its builders know it: where they could build next, and when each field was begun.
// They only propose fields. The hillside's own rules decide.
import shading { Vec2, random }
import ../rules/grid { Cell, Height }
import ../rules/hillside { Hillside, Spillway, thirst }
import ./places { center_of }
import ./survey { Survey }

// A field's wall creeps out both ways from its inlet, at this many meters a second.
const creep_speed: F32 = 13

// The water follows this many seconds behind the wall.
pub const flood_delay: F32 = 0.7

// In square meters.
const smallest_field = 9
const largest_field = 800

// A place where water could be let into free ground, once it has got there at `wet_at`.
pub data Site { inlet: Spillway, spring: Size, wet_at: F32 }

// A field was staked out within `radius` of `center`, and its walls set out from there at the time
// `begun`, in seconds.
pub data Layout { center: Vec2, radius: F32, begun: F32 }

// When a field's builders get to a place in it.
pub fn Layout.dug_at(self, place: Vec2) -> F32 { @begun + (place - @center).length() / creep_speed }

// When its water does.
pub fn Layout.wet_at(self, place: Vec2) -> F32 { @dug_at(place) + flood_delay }

// There's a layout for each field. `revision` changes whenever the land does.
pub type Estate {
  pub readonly hillside: Hillside,
  pub readonly survey: Survey,
  pub readonly layouts: List<Layout> = [],
  pub readonly revision: Int = 0,
  sites: List<Site> = [],
}

pub fn Estate.new(ground: [Height]) -> Estate {
  Estate { hillside: Hillside(ground), survey: Survey(ground) }
}

pub fn Estate.add_spring(edit self, cell: Cell, flow: Size, now: F32) {
  spring = @hillside.springs.size
  @hillside.add_spring(cell, flow)
  for to in grid.around(cell) {
    @sites.push(Site { inlet: Spillway { from: cell, to }, spring, wet_at: now })
  }
}

// The site that's nearest to its own spring, among those that the water has reached.
pub fn Estate.next_site(self, now: F32) -> Site? {
  @sites.filter(site => site.wet_at <= now).min_by(site => {
    (center_of(site.inlet.to) - center_of(@hillside.springs[site.spring])).length()
  })
}

// Whether every site has been tried.
pub fn Estate.is_finished(self) -> Bool { @sites.is_empty() }

// Tries a long field at this site, and then shorter ones. Returns whether one was built.
pub fn Estate.build_at(edit self, site: Site, now: F32) -> Bool {
  @sites.retain(other => other != site)
  longest = 20 + random(site.inlet.to) * 26
  for radius in [longest, longest * 0.65, longest * 0.4] {
    cells = @survey.stake_out(@hillside, site.inlet.to, radius)
    if cells.size < smallest_field { return false }
    if cells.size > largest_field { continue }
    @hillside.build(cells, site.inlet) catch _ { continue }
    @layouts.push(Layout { center: center_of(site.inlet.to), radius, begun: now })
    @revision += 1
    @add_sites(@layouts.size - 1)
    @drop_spent_sites()
    return true
  }

  false
}

// A scattering of the places along a field's edge is plenty to choose from.
fn Estate.add_sites(edit self, field: Size) {
  spring = @hillside.water.shares[field].spring
  for patch in @hillside.fields[field].terrace.patches {
    from = patch.cell
    if random(from) > 0.3 { continue }
    for to in grid.around(from) {
      if @hillside.is_free(to) and @survey.tier(to) <= @survey.tier(from) {
        @sites.push(Site {
          inlet: Spillway { from, to },
          spring,
          wet_at: @layouts[field].wet_at(center_of(from)),
        })
      }
    }
  }
}

fn Estate.drop_spent_sites(edit self) {
  @sites.retain(site => {
    @hillside.owners[site.inlet.to] is none
      and @hillside.water.supplies[site.spring].spare >= smallest_field * thirst
  })
}
