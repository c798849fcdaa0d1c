import ../land/layout { Layout }

fn crop_at(time: F32, begun: F32 = 0) -> Crop {
  layout = Layout { center: Vec2.zero(), radius: 20, begun }
  Crop.of(Paddy { level: 40, layout, whim: 0.5 }, time)
}

test "a field is open water, then green, then gold, then stubble, and then water again" {
  expect crop_at(100).cover == 0
  expect crop_at(193) == Crop { cover: 1, ripeness: 0, harvested: 0 }
  expect crop_at(238) == Crop { cover: 1, ripeness: 1, harvested: 0 }
  expect crop_at(256).harvested == 1
  expect crop_at(278).cover == 0
}

test "a field that's built in summer begins as open water" {
  expect crop_at(193, begun: 188).cover == 0
}
