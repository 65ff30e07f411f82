// Samples a band's averages, and passes those that look like noise to its Calm and its Ceiling.
// Here a sample is one of those averages, and not a sample of the stream.
import ./calm { Calm }
import ./ceiling { Ceiling }
import ./level { Level }

// A floor that moves further than this may be that of some other noise. It was chosen by trials, as
// was the next.
const greatest_drift = 350

// A sample that's further than this above the peaks that the jitter gives is taken for a sound. It
// mustn't depend on the ceiling, or frequent calls that were once under that would hold it up.
const greatest_excess = 500

// A sample may have the edge of a sound in it, so it counts only if those on both sides pass too.
// The Calm takes two at a time, and the Ceiling one.
const calm_run = 4
const soundless_run = 3

pub type Survey {
  pub readonly calm: Calm = Calm.new(),
  pub readonly ceiling: Ceiling = Ceiling.new(),
  smoothing: Int,
  unsampled: Int = 0,     // How many levels there have been since the last sample was due.
  starting_floor: Level,  // The floor when it last started.

  // The last two samples, and how many in a row have been calm, or not a sound, up to a whole run.
  last: Level,
  before_last: Level,
  calm_in_a_row: Int = 0,
  soundless_in_a_row: Int = 0,
} where 0 <= unsampled < Int.max_value()

pub fn Survey.new(smoothing: Int, first: Level) -> Survey {
  Survey { smoothing, starting_floor: first, last: first, before_last: first }
}

// Counts a level, and starts again if the floor that includes it has moved too far.
pub fn Survey.advance(edit self, floor: Level) {
  @unsampled = if @unsampled + 1 < @smoothing { @unsampled + 1 } else { 0 }
  if (floor - @starting_floor).abs() <= greatest_drift { return }

  @calm.restart(has_risen: floor > @starting_floor)
  @ceiling = Ceiling.new()
  @starting_floor = floor
  @calm_in_a_row = 0
  @soundless_in_a_row = 0
}

// Whether to sample the level that was last counted. No two samples have a reading in common.
pub fn Survey.is_sample_due(self) -> Bool { @unsampled == 0 }

// A sample is calm if it's no higher than the noise's peaks are taken to be.
pub fn Survey.add_sample(edit self, level: Level, peaks: Int, peaks_by_jitter: Int) {
  if level <= peaks {
    if @calm_in_a_row < calm_run { @calm_in_a_row += 1 }
  } else {
    @calm_in_a_row = 0
    @calm.miss()
  }

  if level - greatest_excess <= peaks_by_jitter {
    if @soundless_in_a_row < soundless_run { @soundless_in_a_row += 1 }
  } else {
    @soundless_in_a_row = 0
  }

  if @calm_in_a_row == calm_run { @calm.add(@before_last, @last) }
  if @soundless_in_a_row == soundless_run { @ceiling.add(@last) }
  @before_last = replace(edit @last, level)
}
