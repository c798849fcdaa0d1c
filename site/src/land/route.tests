import shading { vec2 }
import ../rules/hillside { Spillway }
import ./places { cell_near }

// The stakes are 20, 40 and 60 m along the back of the map.
fn staked() -> Route {
  var route = Route()
  for k in 1..=3 { route.lead_to(vec2(F32(k) * 20, 0), vec2(0, 0)) }
  route
}

fn site_at(x: F32) -> Site {
  to = cell_near(vec2(x, 0))
  Site { inlet: Spillway { from: to - 1, to }, spring: 0, wet_at: 0 }
}

test "a route is within its limits only if leading and building could have made it" {
  stakes = List.filled_by(81, k => vec2(F32(k) * 11 - 100, 0))
  expect Route { stakes: stakes[..80], passed: 80, fields_built: 3 }.is_within_limits()
  route = each(
    Route { stakes },
    Route { stakes: stakes[..3], passed: 4 },
    Route { stakes: stakes[..3], fields_built: 4 },
    Route { stakes: stakes[..3], fields_built: -1 },
    Route { stakes: [vec2(0, 0), vec2(10.9, 0)] },
    Route { stakes: [vec2(0, 256)] },
    Route { stakes: [vec2(0, -1)] },
    Route { stakes: [vec2(F32.nan(), 0)] },
    Route { stakes: [vec2(0, F32.nan())] },
  )
  expect not route.is_within_limits()
}

test "with nowhere to build, stakes wait below 8,000 liters to spare, and are given up from there" {
  var route = staked()
  route.review([], each(0, 7999))
  expect route.is_waiting() and route.passed == 0 and not route.is_blocked
  route.review([], 8000)
  expect not route.is_waiting() and route.passed == 3 and route.is_blocked
}

test "stakes don't wait while there's still a site to try" {
  var route = staked()
  route.review([site_at(5)], 100)
  expect not route.is_waiting() and route.passed == 0
}

test "a fourth field passes a stake even if it takes the last water, and the rest wait" {
  var route = staked()
  for _ in 0..3 { route.count_field([site_at(5)], 5000) }
  expect route.passed == 0
  route.count_field([], 500)
  route.review([], 0)
  expect route.is_waiting() and route.passed == 1
}

test "a site beside a waiting stake only passes it once there's water" {
  var route = staked()
  route.review([], 100)
  route.review([site_at(19)], each(100, 7999))
  expect route.is_waiting() and route.passed == 0 and not route.is_blocked
  route.review([site_at(19)], 8000)
  expect not route.is_waiting() and route.passed == 1
}
