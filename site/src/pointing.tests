import random
import ./land/estate { Estate }
import ./land/mountain
import ./picture/light { Light }

// The spot where part of a spring is drawn. Its own coordinates run from -1 to 1.
fn spot_on(spring: springs.Spring, at: Vec2) -> Vec2 {
  quad = spring.quad()
  quad.center + quad.across * at.x + quad.down * at.y
}

test "a tap on any part of a spring's picture finds it" {
  var estate = Estate(mountain.ground(1), 0), drawn = 0
  expect estate.add_spring(mountain.shoulder(1))
  spring = springs.on(estate)[0]
  for k in 0..60 * 60 {
    at = vec2(F32(k % 60), F32(k / 60)) / 30 - 1
    if springs.figure(at, 0.01, Light(0)).a < 0.5 { continue }
    drawn += 1
    expect spring_under(spot_on(spring, at), estate.hillside) == estate.hillside.springs[0]
  }

  expect drawn > 400
}

test "however springs crowd, a tap in the middle of a pool finds that one" (seed: u32) {
  var rng = random.new(seed), estate = Estate(mountain.ground(1), 0)
  for _ in 0..6 {
    expect estate.add_spring(mountain.shoulder(1) + vec2(F32(rng.below(16)), F32(rng.below(16))))
  }

  for k, spring in springs.on(estate) {
    pool = spot_on(spring, vec2(0, 0.72))
    expect spring_under(pool, estate.hillside) == estate.hillside.springs[k]
  }
}
