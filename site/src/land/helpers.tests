import ./builders { Builders }
import ./estate { Estate }
import ./mountain

// A mountain with one spring below its summit, and no fields yet.
pub fn with_spring(seed: Int, flow: Size) -> Estate {
  var estate = Estate(mountain.ground(seed), flow)
  expect estate.add_spring(mountain.shoulder(seed))
  estate
}

// Lets the builders work, from the time `start`, until there's nothing left for them to try.
pub fn finish(edit estate: Estate, start: F32 = 0) {
  var builders = Builders(), now = start
  while not estate.sites.is_empty() {
    builders.carry_on(edit estate, now)
    now += 0.1
  }
}
