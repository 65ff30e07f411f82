// Measures the noise from its averages themselves, wherever they're calm, which is no higher than
// its peaks are taken to be.
//
// That's right in two cases where going by the jitter and the floor isn't. If one reading resembles
// the next, their averages roam further than their jitter suggests. And the longer a window is, the
// further its floor sinks below the mean.
import ./level { Level, Rise, loudest, silence }

// The mean of the values so far, in which the older ones fade once there are enough.
data Running { mean: F64, weight: Int } where weight >= 0

fn Running.add(edit self, value: F64, memory: Int) {
  if @weight < memory { @weight += 1 }
  @mean += (value - @mean) / F64(@weight)
}

// These constants were chosen by trials, and the first five count samples. The mean has to follow a
// background that changes, and the deviation needs more samples to be steady.
const mean_memory = 8
const deviation_memory = 64

// What the deviation's first value of 0 counts for, and the most that it does after a shift.
const first_weight = 2
const shifted_weight = 10

// After a shift, the band is taken to be too busy to measure at this many that aren't calm.
const patience = 12

// A floor that moves further than this may be that of some other noise.
const greatest_drift = 350

// It's under the 4 that the jitter gets, so that noise whose jitter tells the truth seldom has its
// threshold raised.
const mean_to_peaks = 3.5

// The mean distance between two Gaussian values, in standard deviations.
const mean_distance = 1.128

pub type Calm {
  pub readonly mean: Level = silence,  // It's silence while there's nothing to go by.
  pub readonly rise_to_peaks: Rise = 0,
  levels: Running = Running { mean: 0.0, weight: 0 },
  deviations: Running = Running { mean: 0.0, weight: first_weight },
  run: List<Level> = [],  // The last few samples, since one that wasn't calm.
  smoothing: Int,
  unsampled: Int = 0,  // How many levels there have been since the last sample.
  shifted_floor: Level,
  patience_left: Int = 0,
} where 0 <= unsampled < Int.max_value()

pub fn Calm.new(smoothing: Int, floor: Level) -> Calm { Calm { smoothing, shifted_floor: floor } }

pub fn Calm.has_shifted(self, floor: Level) -> Bool {
  (floor - @shifted_floor).abs() > greatest_drift
}

// Begins to measure again. A fall may only be a rare low, so the old mean stands for now. After a
// rise, it's taken to be as high as the other measures allow.
pub fn Calm.shift(edit self, floor: Level) {
  if floor > @shifted_floor { @mean = loudest }
  @shifted_floor = floor
  @patience_left = patience
  @run.clear()
  @levels.weight = 0
  @deviations.weight = min(@deviations.weight, shifted_weight)
}

// Counts a level, and says whether to sample it. No two samples have a reading in common.
pub fn Calm.is_sample_due(edit self) -> Bool {
  @unsampled = if @unsampled + 1 < @smoothing { @unsampled + 1 } else { 0 }
  @unsampled == 0
}

pub fn Calm.add_sample(edit self, level: Level, peaks: Int) {
  if level > peaks {
    @run.clear()
    if @patience_left == 1 { @mean = silence }
    if @patience_left > 0 { @patience_left -= 1 }
    return
  }

  // A calm sample may have the edge of a sound in it, unless those on both sides are calm too.
  @run.push(level)
  [_, earlier, later, _] = @run else return
  @levels.add(F64(later), mean_memory)
  @deviations.add(F64((later - earlier).abs()) / mean_distance, deviation_memory)
  _ = @run.remove(0)

  @mean = @levels.mean.round().to_int_clamped(silence, loudest)
  @rise_to_peaks = (mean_to_peaks * @deviations.mean).to_int_clamped(0, loudest - silence)
  @patience_left = 0
}
