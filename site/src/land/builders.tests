import shading { Vec2, vec2 }
import ./helpers { with_spring }
import ./mountain

// Leads a weak spring in a straight line, and returns how near its fields come to the line's end.
fn miss_after_leading(offset: Vec2, is_led: Bool = true) -> F32 {
  var estate = with_spring(1, 80_000), builders = Builders()
  start = mountain.shoulder(1)
  for k in 1..=40 {
    if is_led {
      estate.lead(estate.hillside.springs[0], start + offset * (F32(k) / 40))
    }
  }

  for tick in 0..1200 { builders.work(edit estate, F32(tick) / 10) }
  expect estate.stakes_ahead().is_empty() and estate.hillside.water.supplies[0].spare < 500
  cells = estate.hillside.fields.flat_map(field => field.terrace.patches.map(patch => patch.cell))
  cells.map(cell => (center_of(cell) - start - offset).length()).min()
    else panic("nothing was built")
}

test "a spring can be led far across the slope, where it wouldn't go by itself" {
  offset = vec2(each(-130, 130), 80)
  expect miss_after_leading(offset) < 15
  expect miss_after_leading(offset, is_led: false) > 45
}

test "stakes that lead uphill are given up, and the water is used below" {
  expect miss_after_leading(vec2(0, -40)) > 25
}
