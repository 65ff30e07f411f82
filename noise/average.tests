// The proofs are about averages, and take this for granted.
test "an average is between the lowest and the highest of its readings" (values: [F64]) {
  powers = values.filter(value => value.is_finite()).map(value => value.abs())
  if powers.is_empty() { return }
  levels = powers.map(level_of)
  average = level_of(mean_power(Deque.of(powers)))
  expect levels.any(level => level <= average) and levels.any(level => level >= average)
}
