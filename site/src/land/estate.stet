// The hillside as its builders know it: where they could build next, where each spring is being
// led, and when each field was begun. They only propose fields. The hillside's own rules decide.
import shading { Vec2, random }
import ../rules/grid { Cell, Height }
import ../rules/hillside { Hillside }
import ./layout { Layout }
import ./places { cell_near, center_of }
import ./route { Route, ample_water }
import ./salvage { has_stayed, is_salvaged, spares_bystanders, spring_of }
import ./site { Site, add_along_field, add_around_springs }
import ./survey { Survey, largest_field, longest_radius, shortest_radius, smallest_field }
import ./work { Circle, FieldRecord, Flaw, SiteRecord, Work }

part estate/building, estate/changing, estate/leading, estate/saving

// `flow` is in liters a day. `revision` goes up whenever the ground, the springs or the flow may
// have changed, which is what makes the picture start afresh. In between, fields are only added.
pub type Estate {
  pub readonly hillside: Hillside,
  pub readonly survey: Survey,
  pub readonly flow: Size,
  pub readonly layouts: List<Layout> = [],
  pub readonly routes: List<Route> = [],
  pub readonly sites: List<Site> = [],
  pub readonly revision: Int = 0,
}
  claim @layouts.size == @hillside.fields.size
  // Each spring has a route of its own, which has no stakes until it's led.
  claim @routes.size == @hillside.springs.size
  // Every spring has the flow that was chosen.
  claim @hillside.flows_at(@flow)

pub fn Estate.new(ground: [Height], flow: Size) -> Estate {
  claim result.flow == flow and result.hillside.springs.is_empty()

  Estate { hillside: Hillside(ground), survey: Survey(ground), flow }
}

// In liters a day.
pub fn Estate.spare(self, spring: Size) -> Size { @hillside.water.supplies[spring].spare }

// Whether it has the same springs as an earlier estate, with the same flow and stakes.
pub spec fn Estate.has_springs_of(self, before: Estate) -> Bool {
  @hillside.springs == before.hillside.springs
    and @flow == before.flow
    and every k, route in before.routes { identical(@routes[k].stakes, route.stakes) }
}

// Whether each spring of an earlier estate is still in its place with its route, except for one.
pub spec fn Estate.keeps_routes_of(self, before: Estate, except: Cell?) -> Bool {
  every k, cell in before.hillside.springs {
    except == cell
      or (@hillside.springs.find(cell) is some(spring)
        and identical(@routes[spring], before.routes[k]))
  }
}

// Whether the stakes that were waiting in an earlier estate all still wait, unless their spring had
// water: either enough for any field, or more than was left over, of which it has used some.
pub spec fn Estate.keeps_waiting_stakes_of(self, before: Estate) -> Bool {
  every k, route in before.routes {
    (had, has) = (before.spare(k), @spare(k))
    has <= had
      and if route.is_waiting() and had < ample_water and (has == had or route.is_dry(had)) {
        @routes[k].is_waiting()
          and @routes[k].passed == route.passed
          and if route.is_dry(had) { @routes[k].is_dry(has) }
      }
  }
}
