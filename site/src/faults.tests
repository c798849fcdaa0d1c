// Ways to spoil the work, for the tests of what's refused.
import shading { vec2 }
import ./land/places { cell_near }
import ./land/route { Route }
import ./land/work { Work }
import ./rules/grid
import ./rules/hillside { Spillway }
import ./rules/terrace { balanced_level }

pub type Fault =
  | high_wall
  | fed_from_lower
  | shared_cell
  | low_flow
  | seventh_spring
  | flow_too_great
  | flow_off_the_scale
  | wrong_level
  | wrong_spring
  | short_ground
  | spring_twice
  | spring_in_field
  | no_route
  | no_circle
  | no_cells
  | tiny_field
  | outside_circle
  | huge_circle
  | no_center
  | site_twice
  | site_of_no_spring
  | site_in_the_wild

// Gives six springs' work one fault. Its checksum is made afterward, so only a rule can refuse it.
pub fn with_fault(take sound: Work, fault: Fault) -> Work {
  var work = sound
  (hillside, last) = (work.hillside() catch _ { panic("it's sound") }, work.fields.size - 1)
  field = copy work.fields[last]
  beside = field.cells.flat_map(cell => grid.around(cell))
  match fault {
    :high_wall => {
      wild = beside.first_where(cell => hillside.is_free(cell)) else panic("it has a wild side")
      work.ground[wild] = field.level - 4000
    }
    :fed_from_lower => {
      (high, inlet) = uphill_spillway(work)
      work.fields[high].inlet = inlet
      work.fields[high].spring = work.fields[hillside.owners[inlet.from] else 0].spring
    }
    :shared_cell => {
      work.fields[last].cells = (field.cells + [field.inlet.from]).sorted()
      work.fields[last].level = balanced_level(work.fields[last].cells, work.ground)
    }
    :low_flow => work.flow = 20_000
    :seventh_spring => {
      work.springs.push(cell_near(vec2(30, 200)))
      work.routes.push(Route())
    }
    :flow_too_great => work.flow = 820_000
    :flow_off_the_scale => work.flow = 790_000
    :wrong_level => work.fields[last].level += 1
    :wrong_spring => work.fields[last].spring = (field.spring + 1) % 6
    :short_ground => work.ground.truncate(grid.cell_count - 1)
    :spring_twice => work.springs[5] = work.springs[4]
    :spring_in_field => work.springs[5] = field.cells[0]
    :no_route => work.routes.truncate(5)
    :no_circle => work.circles.truncate(last)
    :no_cells => work.fields[last].cells.clear()
    :tiny_field => {
      work.fields[last].cells = [field.inlet.to]
      work.fields[last].level = work.ground[field.inlet.to]
      work.sites.clear()
    }
    :outside_circle => work.circles[last] = work.circles[0]
    :huge_circle => work.circles[last].radius = 47
    :no_center => work.circles[last].center.x = F32.nan()
    :site_twice => work.sites.push(work.sites[0])
    :site_of_no_spring => work.sites[0].spring = 6
    :site_in_the_wild => work.sites[0].inlet = Spillway { from: 0, to: 1 }
  }

  work
}

// A field, and a spillway into it from a lower one that's older.
fn uphill_spillway(work: Work) -> (Size, Spillway) {
  owners = (work.hillside() catch _ { panic("it's sound") }).owners
  for k, field in work.fields {
    for to in field.cells {
      for from in grid.around(to) {
        if owners[from] is some(older) and older < k and work.fields[older].level < field.level {
          return (k, Spillway { from, to })
        }
      }
    }
  }

  panic("some field is above an older one")
}
