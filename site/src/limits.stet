// What the controls and the builders never exceed, beyond the hillside's own rules. Work that comes
// from outside the page has to be tested for these.
import shading { floor }
import ./land/estate { Estate }
import ./land/places { cell_near, center_of }
import ./land/site { Site }
import ./land/survey { largest_field, longest_radius, shortest_radius, smallest_field }
import ./rules/grid { are_neighbors }
import ./rules/hillside { Hillside }

pub const most_springs = 6

// The slider goes from one step up to the greatest flow, in liters a day.
pub const flow_step = 20_000
pub const greatest_flow = 800_000

// Browsers round differently, so one may put a contour this far from where another does.
const contour_slack: F32 = 0.001

pub fn are_kept_by(estate: Estate) -> Bool {
  for field in 0..estate.layouts.size {
    if not is_as_staked_out(field, estate) { return false }
  }

  estate.hillside.springs.size <= most_springs
    and flow_step <= estate.flow <= greatest_flow
    and estate.flow % flow_step == 0
    and estate.routes.all(route => route.is_within_limits())
    and estate.sites.all(site => is_open(site, estate.hillside))
    and Set.of(estate.sites.map(site => site.inlet)).size == estate.sites.size
}

// A field is neither too small nor too large, and keeps to its circle and to one tier.
fn is_as_staked_out(field: Size, estate: Estate) -> Bool {
  (layout, cells) = (estate.layouts[field], estate.hillside.fields[field].terrace.cells())
  contours = cells.map(cell => estate.survey.contours[cell])
  smallest_field <= cells.size <= largest_field
    and shortest_radius <= layout.radius <= longest_radius
    and cells.has(cell_near(layout.center))
    and cells.all(cell => (center_of(cell) - layout.center).length() <= layout.radius)
    and contours.min() is some(lowest)
    and contours.all(contour => contour < floor(lowest + contour_slack) + 1 + contour_slack)
}

// A site leads its spring's water into free ground.
fn is_open(site: Site, hillside: Hillside) -> Bool {
  are_neighbors(site.inlet.from, site.inlet.to)
    and hillside.is_free(site.inlet.to)
    and hillside.source_at(site.inlet.from) is some(source)
    and hillside.water.spring_of(source) == site.spring
}
