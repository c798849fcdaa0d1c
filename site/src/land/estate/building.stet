// Building a field at a site, and keeping the list of sites up to date.
part of estate

// Tries a long field at this site, and then shorter ones. Returns whether one was built.
pub fn Estate.build_at(edit self, site: Site, now: F32) -> Bool {
  claim @hillside.keeps_fields_of(old @hillside) and @has_springs_of(old self)
  claim @keeps_waiting_stakes_of(old self)

  @sites.retain(other => other != site)
  longest = 20 + random(site.inlet.to) * (longest_radius - 20)
  for radius in [longest, longest * 0.7, longest * 0.45, shortest_radius] {
    cells = @survey.stake_out(@hillside, site.inlet.to, radius)
    if cells.size < smallest_field { return false }
    if cells.size > largest_field { continue }
    @hillside.build(cells, site.inlet) catch _ { continue }
    @layouts.push(Layout { center: center_of(site.inlet.to), radius, begun: now })
    @add_sites(@layouts.size - 1)
    @count_field(@layouts.size - 1)
    @drop_spent_sites()
    return true
  }

  false
}

fn Estate.add_sites(edit self, field: Size) {
  claim identical(self, Estate { ..old self, sites: @sites })

  add_along_field(edit @sites, field, @layouts[field], @hillside, @survey)
}

// The field that takes a spring's last water can still reach a stake, so this comes before that
// spring's sites are dropped.
fn Estate.count_field(edit self, field: Size) {
  share = @hillside.water.shares[field]
  sites = @sites_of(share.spring).filter(site => @hillside.is_free(site.inlet.to))
  @routes[share.spring].count_field(sites, @spare(share.spring) + share.need)
}

fn Estate.drop_spent_sites(edit self) { @sites.retain(site => site.is_worth_trying(@hillside)) }

// New ground or new water may suit a site that was given up, so every one is tried again.
fn Estate.reopen_sites(edit self) {
  claim identical(self, Estate { ..old self, sites: @sites })

  @sites.clear()
  add_around_springs(edit @sites, @hillside)
  for field in 0..@layouts.size { @add_sites(field) }
  @drop_spent_sites()
}
