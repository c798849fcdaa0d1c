import test_tabs
import ../tabs { brightness, look_after, open, pixel_at }
import ../world { World }

test "the flock is out of sight whenever it turns round" {
  time = crossing_seconds * (each(1, 2) - 0.02) + each(-0.01, 0.01)
  expect flock(time).all(egret => egret.spot.x < 0 or egret.spot.x > 384)
}

test "egrets fly white across the green slope" with test_tabs {
  set_time_limit(20m)
  (tab, world) = (open(), World())
  tab.click("New mountain")
  look_after(tab, 1s)

  // The page's clock may be a frame or two behind the test's.
  expect [0, 1, 2, 3].any(frames => {
    flock(world.now() + 1.25 - F32(frames) / 4)
      .all(egret => brightness(tab, pixel_at(world, egret.spot)) > 190)
  })
}
