// Limits the noise's peaks to a little above the highest that its averages usually reach.
//
// The averages of a faint chirp scatter as widely as those of noise that rings, so their scatter
// would put the peaks far above anything that the chirp ever reaches. But a chirp's highest
// averages are all alike, and only noise has a long tail.
import ./level { Level, silence }

// These constants were chosen by trials, and the first two count samples. The first batch is used
// before it's complete, so that a call is found soon after the background falls.
const batch_size = 16
const fewest_samples = 4

// The median of this many batches counts, so that a faint call now and then doesn't.
const batches = 7

// How far the peaks can be above that. Much more, and a chirp of 8 dB would hide a call of 16.
const top_to_peaks = 270

// The highest two of some samples in a row.
data Batch { samples: Int = 0, highest: Level = silence, second: Level = silence }

fn Batch.add(edit self, level: Level) {
  @samples += 1
  @second = max(@second, min(@highest, level))
  @highest = max(@highest, level)
}

// The longer the tail, the further apart those are, so this goes as far again.
fn Batch.ceiling(self) -> Int { @highest + (@highest - @second) + top_to_peaks }

pub type Ceiling {
  pub readonly level: Int? = none,  // There's none while there's nothing to go by.
  batch: Batch = Batch {},          // The one that isn't complete yet.
  recent: List<Int> = [],           // The ceiling of each of the last few that are.
}

pub fn Ceiling.new() -> Ceiling { Ceiling {} }

// Takes a sample that isn't a sound.
pub fn Ceiling.add(edit self, level: Level) {
  @batch.add(level)
  if @batch.samples < batch_size {
    if @recent.is_empty() and @batch.samples >= fewest_samples { @level = @batch.ceiling() }
    return
  }

  if @recent.size == batches { _ = @recent.remove(0) }
  @recent.push(@batch.ceiling())
  @batch = Batch {}
  @level = @recent.sorted()[@recent.size / 2]
}
