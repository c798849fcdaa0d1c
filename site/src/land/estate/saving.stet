// Putting an estate by as plain work, and making one of that again.
part of estate

// Fields that come back were begun at least this many seconds before time began, so they show
// finished.
const long_ago: F32 = 60

pub fn Estate.work(self, seed: Int) -> Work {
  claim result.describes(@hillside) and identical(result.routes, @routes)

  Work {
    seed,
    flow: @flow,
    ground: @hillside.ground,
    springs: @hillside.springs,
    routes: @routes,
    fields: List.filled_by(@hillside.fields.size, field => FieldRecord.of(@hillside, field)),
    circles: @layouts.map(layout => Circle { center: layout.center, radius: layout.radius }),
    sites: @sites.map(site => SiteRecord { inlet: site.inlet, spring: site.spring }),
  }
}

// It fails with a Refusal if the work breaks a rule of the hillside, or with a Flaw.
pub fn Estate.of(work: Work) -> Estate {
  claim if succeeds { identical(result.work(work.seed), work) }

  // It never refuses work that an estate put by.
  claim every before: Estate {
    if identical(before.work(work.seed), work) { succeeds }
  }

  (hillside, count) = (work.hillside(), work.circles.size)
  if work.routes.size != work.springs.size { fail Flaw.wrong_route_count }
  if count != work.fields.size { fail Flaw.wrong_circle_count }
  Estate {
    hillside,
    survey: Survey(work.ground),
    flow: work.flow,
    // The picture goes by which of two fields was begun first.
    layouts: List.filled_by(count, field => Layout {
      center: work.circles[field].center,
      radius: work.circles[field].radius,
      begun: F32(field - count) - long_ago,
    }),
    routes: work.routes,
    sites: work.sites.map(site => Site { inlet: site.inlet, spring: site.spring, wet_at: 0 }),
  }
}
