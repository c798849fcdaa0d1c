import test_tabs
import ../tabs { brightness, look_after, open, pixel_at }
import ../world { World }

test "white water runs down the dark wall at each spillway" with test_tabs {
  set_time_limit(20m)
  (tab, world) = (open(), World())
  look_after(tab, 0s)
  falls = on(world.estate).filter(
    fall => fall.foot.y - fall.lip.y > 1.6 and fall.width > 0.6 and fall.from < world.now() - 1
  )
  middles = falls.map(fall => pixel_at(world, fall.lip.mix(fall.foot, 0.55)))
  expect middles.size > 5
  expect middles.count(middle => brightness(tab, middle) > 120) * 5 >= middles.size * 4
}
