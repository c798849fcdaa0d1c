// The places where the builders could begin a field.
import shading { Vec2 }
import ../rules/grid
import ../rules/hillside { Hillside, Spillway, thirst }
import ./layout { Layout }
import ./places { center_of }
import ./survey { Survey, smallest_field }

// Water could be let into free ground here, once it has arrived at the time `wet_at`.
pub data Site { inlet: Spillway, spring: Size, wet_at: F32 }

pub fn Site.distance(self, place: Vec2) -> F32 { (center_of(@inlet.to) - place).length() }

// Whether its ground is still free, and its spring has the water for some field.
pub fn Site.is_worth_trying(self, hillside: Hillside) -> Bool {
  hillside.is_free(@inlet.to) and hillside.water.supplies[@spring].spare >= smallest_field * thirst
}

pub fn add_around_springs(edit sites: List<Site>, hillside: Hillside) {
  for spring, from in hillside.springs {
    for to in grid.around(from) {
      sites.push(Site { inlet: Spillway { from, to }, spring, wet_at: 0 })
    }
  }
}

// A scattering of the places along a field's edge is plenty to choose from.
pub fn add_along_field(
  edit sites: List<Site>,
  field: Size,
  layout: Layout,
  hillside: Hillside,
  survey: Survey,
) {
  spring = hillside.water.shares[field].spring
  for patch in hillside.fields[field].terrace.patches {
    from = patch.cell
    if from % 3 != 0 { continue }
    for to in grid.around(from) {
      if hillside.owners[to] is none and survey.tier(to) <= survey.tier(from) {
        sites.push(Site {
          inlet: Spillway { from, to },
          spring,
          wet_at: layout.wet_at(center_of(from)),
        })
      }
    }
  }
}
