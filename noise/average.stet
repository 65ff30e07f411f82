// Averages a few readings in a row.
import ./level { Level, level_of, silence }
import ./losses { remembered }
import ./tuning { Averaging }

// A running sum would be quicker, but one huge reading would leave its rounding error in it.
pub fn mean_power(powers: Deque<F64>) -> F64 {
  claim identical(result, mean_of(powers.items()))

  share = 1.0 / F64(powers.size)
  total = total_power(powers, 1.0)

  // Scaling first would round the smallest powers away, so that's only for a total that overflows.
  if total.is_finite() { return total * share }
  min(total_power(powers, share), F64.max_value())
}

fn total_power(powers: Deque<F64>, weight: F64) -> F64 {
  claim identical(result, total_of(powers.items(), weight))

  var total = 0.0
  for power in powers { total += power * weight }
  total
}

pub spec fn averages_of(powers: [F64], smoothing: Int) -> [Level] {
  range_list(0, max(powers.size - smoothing + 1, 0))
    .map(first => average_from(powers, first, smoothing))
}

// The level of the mean of `count` readings.
pub spec fn average_from(powers: [F64], first: Int, count: Int) -> Level {
  if 0 <= first <= first + count <= powers.size {
    level_of(mean_of(powers[first..first + count]))
  } else {
    silence
  }
}

pub spec fn mean_of(powers: [F64]) -> F64 {
  share = 1.0 / F64(min(powers.size, Int.max_value()))
  total = total_of(powers, 1.0)
  if total.is_finite() { total * share } else { min(total_of(powers, share), F64.max_value()) }
}

spec fn total_of(powers: [F64], weight: F64) -> F64 {
  last = powers.last() else return 0.0
  total_of(powers[..powers.size - 1], weight) + last * weight
}

// The averages that a band remembers, up to the one that the last reading completed. There are none
// if that reading was lost.
pub spec fn averages_at(powers: [F64?], averaging: Averaging) -> [Level] {
  if powers.size == 0 or powers[powers.size - 1] is none { return [] }
  averages_of(remembered(powers, averaging.hold), averaging.smoothing)
}
