// The tests begin with 100 equal readings, which is enough to show that the noise is smooth.
const usual = Tuning { smoothing: 4, stagger: 80, margin: 200, hold: 50, bridge: 29 }

fn judge(powers: [F64]) -> List<Evidence?> {
  var band = Band.new(usual), judged = List<Evidence?>()
  for power in powers {
    band.add(power)
    if band.waiting.size == usual.smoothing { judged.push(band.judge_oldest()) }
  }

  while not band.waiting.is_empty() { judged.push(band.judge_oldest()) }
  judged
}

fn standing_out(powers: [F64]) -> List<Int> {
  judged = judge(powers)
  List.filled_by(judged.size, at => at).filter(at => judged[at] is not none)
}

fn steady(count: Size, power: F64) -> List<F64> { List.filled(count, power) }

test "a sound keeps its edges, whether it's barely over the threshold or far above it" {
  powers = steady(100, 1.0) + steady(5, each(1.6, 10.0, 1e300)) + steady(20, 1.0)
  expect standing_out(powers) == [100, 101, 102, 103, 104]
}

test "evidence is measured from the threshold, and strength from the noise" {
  judged = judge(steady(100, 1.0) + steady(4, 100.0))
  expect judged[100] == Evidence { excess: 1800, strength: 2000 }
}

test "a lone reading counts only if it lifts an average" {
  expect standing_out(steady(100, 1.0) + [3.0] + steady(10, 1.0)) == []
  expect standing_out(steady(100, 1.0) + [4.0] + steady(10, 1.0)) == [100]
}

test "a fall in the background doesn't make the readings before it stand out" {
  expect standing_out(steady(100, 1000.0) + steady(10, 1.0)) == []
}

test "one missing reading doesn't drag the floor down" {
  expect standing_out(steady(100, 1.0) + [0.0] + steady(10, 1.0)) == []
}

test "the largest and smallest powers are handled like any others" {
  expect standing_out(steady(100, each(0.0, F64.from_bits(1), F64.max_value()))) == []
  expect standing_out(steady(100, 0.0) + steady(2, F64.max_value()) + steady(6, 0.0)) == [100, 101]
}

test "a ripple in the smallest powers doesn't stand out" {
  ripple = steady(20, F64.from_bits(5)) + steady(20, F64.from_bits(7))
  expect standing_out(ripple + ripple + ripple) == []
}
