import test_tabs
import ../tabs { color, is_lit, look_after, open, pixel_at, pixel_on, pool_cells, tap_and_wait }
import ../world { World }

test "touching a field lights the chain that waters it, and no other field" with test_tabs {
  set_time_limit(20m)
  (tab, world) = (open(), World())
  (hillside, pools) = (world.estate.hillside, pool_cells(world))
  touched = pools[pools.size * 2 / 3]
  field = hillside.owners[touched] else panic("a pool is in a field")
  tap_and_wait(tab, pixel_on(world, touched))
  look_after(tab, 3s)

  links = hillside.water.chain(field)
  expect pools.count(cell => links.any(link => hillside.owners[cell] == link)) >= 3
  for cell in pools {
    expect is_lit(tab, pixel_on(world, cell)) == links.any(link => hillside.owners[cell] == link)
  }

  // The thread is white, where the fields around it have hardly any red.
  beads = thread(LitChain { field, since: 0 }, hillside)
  for k in 20..beads.size by 40 { expect color(tab, pixel_at(world, beads[k].spot)).r > 170 }
}
