import test_tabs
import ../tabs { brightness, color, look_after, open, pixel_of, world_after }
import ../world { World }

test "a spring has a house for every nine fields, up to twelve" {
  var world = World()
  world.pass_time(each(0.0, 60.0))
  expect on(world.estate).count(piece => piece.kind == :house)
    == min(world.estate.layouts.size / 9, 12)
}

test "farmers stand dark in the water by day, and windows glow at night" with test_tabs {
  set_time_limit(20m)
  (tab, world) = (open(), World())
  look_after(tab, 8s)
  farmers = on(world.estate)
    .filter(piece => piece.kind == :farmer)
    .map(farmer => pixel_of(world, farmer.place, farmer.height + 1.4))
  expect farmers.size >= 2 and farmers.all(farmer => brightness(tab, farmer) < 120)

  look_after(tab, 112s)
  pieces = on(world_after(100).estate).filter(piece => 20 < piece.place.x < 360)
  for kind in [scenery.Kind.house, :hut] {
    house = pieces.first_where(piece => piece.kind == kind) else panic("there's one of each by now")
    window = color(
      tab,
      pixel_of(world, house.place + vec2(house.size * 0.035, 0), house.height + house.size * 0.22),
    )
    expect window.r > 170 and window.r > window.b + 30
  }
}
