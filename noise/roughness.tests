expect jitter(0.0, 0.0) == 0.0 and jitter(0.0, 5.0) == 1.0 and jitter(4.0, 1.0) == 0.6
expect jitter(F64.max_value(), F64.max_value() / 4.0) == 0.6

fn Roughness.add_stretch(edit self, level: Level, each_jitter: F64, floor: Level = 0) {
  for _ in 0..@stagger { @add(level, each_jitter, floor) }
}

test "the quietest stretch is used until seven more have followed it" {
  var roughness = Roughness.new(100, 4, 900)
  roughness.add_stretch(900, 0.5)
  roughness.add_stretch(100, 0.1)
  for _ in 0..6 { roughness.add_stretch(700, 0.0) }
  expect roughness.quietest == Stretch { mean: 100, deviation: 38 }
  roughness.add_stretch(800, 0.3)
  expect roughness.quietest == Stretch { mean: 700, deviation: 0 }
}

test "a few equal readings don't show that the noise is smooth" {
  var roughness = Roughness.new(100, 4, 0)
  expect roughness.quietest.deviation == 245
  for _ in 0..4 { roughness.add(0, 0.0, 0) }
  expect roughness.quietest.deviation == 122
}

test "a lull is measured with the reading that ends it, until its window is dropped" {
  var roughness = Roughness.new(100, 4, 0)
  roughness.add_stretch(490, 0.1)
  for _ in 0..6 { roughness.add_stretch(491, 0.5) }
  expect roughness.lull_deviation() == 39
  roughness.add_stretch(491, 0.5)
  expect roughness.lull_deviation() == 234
  roughness.add_stretch(491, 0.5)
  expect roughness.lull_deviation() == roughness.greatest_deviation
}

test "the lulls are forgotten when the floor falls below their reach" {
  (floor, deviation) = each((-490, 115), (-491, 192))
  var roughness = Roughness.new(100, 4, 0)
  roughness.add_stretch(0, 0.1)
  roughness.add_stretch(floor, 0.5, floor)
  expect roughness.lull_deviation() == deviation
}
