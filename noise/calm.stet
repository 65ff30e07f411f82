// Measures the noise's mean, and how far its peaks rise above that, from a survey's calm samples.
import ./level { Level, Rise, loudest, silence }

// The mean of the values so far, in which the older ones fade once there are enough.
data Running { mean: F64, weight: Int } where weight >= 0

fn Running.add(edit self, value: F64, memory: Int) {
  if @weight < memory { @weight += 1 }
  @mean += (value - @mean) / F64(@weight)
}

// These constants were chosen by trials, and the first five count samples. The mean has to follow a
// background that changes, and the deviation needs more samples to be steady.
const mean_memory = 8
const deviation_memory = 64

// What the deviation's first value of 0 counts for, and the most that it does after a restart.
const first_weight = 2
const restarted_weight = 10

// After a restart, the band is taken to be too busy to measure at this many that aren't calm.
const patience = 12

// It's under the 4 that the jitter gets, so that noise whose jitter tells the truth seldom has its
// threshold raised.
const calm_mean_to_peaks = 3.5

// The mean distance between two Gaussian values, in standard deviations.
const mean_distance = 1.128

type Mean =
  | unknown  // There's nothing to go by.
  | risen    // The floor has risen since it was measured.
  | measured(Level)

pub type Calm {
  mean: Mean = :unknown,
  pub readonly rise_to_peaks: Rise = 0,
  levels: Running = Running { mean: 0.0, weight: 0 },
  deviations: Running = Running { mean: 0.0, weight: first_weight },
  patience_left: Int = 0,
}

pub fn Calm.new() -> Calm { Calm {} }

// Begins to measure again. A fall may only be a rare low, so the old mean stands for now.
pub fn Calm.restart(edit self, has_risen: Bool) {
  if has_risen { @mean = :risen }
  @patience_left = patience
  @levels.weight = 0
  @deviations.weight = min(@deviations.weight, restarted_weight)
}

// Takes two calm samples in a row.
pub fn Calm.add(edit self, earlier: Level, later: Level) {
  @levels.add(F64(later), mean_memory)
  @deviations.add(F64((later - earlier).abs()) / mean_distance, deviation_memory)
  @mean = :measured(@levels.mean.round().to_int_clamped(silence, loudest))
  @rise_to_peaks = (calm_mean_to_peaks * @deviations.mean).to_int_clamped(0, loudest - silence)
  @patience_left = 0
}

// Takes note of a sample that wasn't calm.
pub fn Calm.miss(edit self) {
  if @patience_left == 1 { @mean = :unknown }
  if @patience_left > 0 { @patience_left -= 1 }
}

// The mean, if the other measures allow one so high. After a rise it's as high as they allow, and
// with nothing to go by it's as low as can be.
pub fn Calm.mean_up_to(self, highest: Int) -> Int {
  match @mean {
    :unknown => min(silence, highest)
    :risen => highest
    :measured(level) => min(level, highest)
  }
}
