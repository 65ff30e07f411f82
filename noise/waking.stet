// Keeps a sound from before a long loss from helping the readings after it to stand out.
//
// Averages reach across any loss that a band remembers its noise through. If the loss was longer
// than the tuning's `bridge`, the band is *waking* until it has heard a whole average of new
// readings. Those are judged by *unaided* averages, in which the noise stands in for whatever came
// before the loss. The noise itself is still measured by the plain ones.
import ./average { mean_of, mean_power }
import ./level { Level, level_of, power_at }
import ./losses { lost_at_end, remembered }
import ./tuning { Averaging, Tuning }

// The average that a reading completed. Unless the band was waking, its two levels are the same.
pub data Average { level: Level, unaided: Level, is_waking: Bool }

// The level that it gives a reading to be judged by. Later losses make no difference to one that
// didn't come in while the band was waking.
pub fn Average.support(self, is_reading_waking: Bool) -> Level {
  if is_reading_waking { @unaided } else { @level }
}

pub type Waking {
  bridge_left: Int = 0,  // How many more readings the band can lose without having to wake.
  heard: Int = 0,        // How many it has had since it woke, up to a whole average.
} where bridge_left >= 0 and heard >= 0

pub fn Waking.new() -> Waking { Waking {} }

// Takes note of a real reading.
pub fn Waking.add(edit self, tuning: Tuning) {
  @bridge_left = tuning.bridge
  if @heard < tuning.smoothing { @heard += 1 }
}

pub fn Waking.lose(edit self, count: Int) {
  require count >= 1

  if count <= @bridge_left { @bridge_left -= count } else { @heard = 0 }
}

// Takes the readings of the latest average, their level and the noise's.
pub fn Waking.average(self, readings: Deque<F64>, level: Level, noise: Int) -> Average {
  if @heard >= readings.size { return Average { level, unaided: level, is_waking: false } }
  Average { level, unaided: min(level, level_with_noise(readings, @heard, noise)), is_waking: true }
}

// The noise stands in for all but the last few readings.
fn level_with_noise(readings: Deque<F64>, heard: Int, noise: Int) -> Level {
  require 0 <= heard <= readings.size

  spec wanted = with_stand_in(readings.items(), heard, readings.size, noise)

  claim result == level_of(mean_of(wanted))

  stand_in = power_at(noise)
  var powers = copy readings
  for at in 0..readings.size - heard {
    invariant identical(powers.items(), wanted[..at] + readings.items()[at..])

    powers[at] = stand_in
  }

  level_of(mean_power(powers))
}

// These are all of the band's readings so far, with none for one that was lost.
pub spec fn Waking.is_true_to(self, powers: [F64?], tuning: Tuning) -> Bool {
  (@bridge_left == tuning.bridge - lost_at_end(powers) or @heard == 0)
    and @heard == min(remembered(powers, tuning.bridge).size, tuning.smoothing)
}

// It's the average that the last of these readings completed, when the noise was at this level.
pub spec fn Average.is_unaided_in(self, powers: [F64?], noise: Int, averaging: Averaging) -> Bool {
  @is_waking == is_waking(powers, averaging)
    and @unaided
      == if @is_waking { min(@level, level_after(noise, powers, averaging)) } else { @level }
}

// Whether the band was waking when the last of these readings came in.
pub spec fn is_waking(powers: [F64?], averaging: Averaging) -> Bool {
  remembered(powers, averaging.bridge).size < averaging.smoothing
}

// Either the band isn't waking, or its last average would be this high whatever level had come
// before the loss.
pub spec fn needs_no_help(powers: [F64?], least: Int, averaging: Averaging) -> Bool {
  not is_waking(powers, averaging)
    or every before: Int { level_after(before, powers, averaging) >= least }
}

// The last average, if every reading from before the band woke had been at this level.
spec fn level_after(before: Int, powers: [F64?], averaging: Averaging) -> Level {
  kept = remembered(powers, averaging.hold)
  heard = remembered(powers, averaging.bridge).size
  level_of(mean_of(with_stand_in(kept, heard, averaging.smoothing, before)))
}

// The last `count` readings, if all but the last `heard` of them were at this level.
spec fn with_stand_in(powers: [F64], heard: Int, count: Int, level: Int) -> [F64] {
  range_list(0, max(count, 0)).map(at => {
    if at < count - heard { power_at(level) } else { powers.get(powers.size - count + at) else 0.0 }
  })
}
