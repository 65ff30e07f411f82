const usual = Tuning { smoothing: 4, stagger: 80, margin: 200, hold: 50, bridge: 29 }

test "the average of equal powers is that power, however large or small" {
  smoothing = each(1..=40)
  power = each(F64.from_bits(1), F64.from_bits(13), 1e-300, 0.3, 1e307, F64.max_value())
  var tracker = Tracker.new(Tuning { ..usual, smoothing })
  for _ in 0..smoothing { _ = tracker.add(power) }
  expect tracker.noise() == level_of(power)
}
