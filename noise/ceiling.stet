// Limits the noise's peaks to a little above the highest that its averages usually reach.
//
// The averages of a faint chirp scatter as widely as those of noise that rings, so their scatter
// would put the peaks far above anything that the chirp ever reaches. But a chirp's highest
// averages are all alike, and only noise has a long tail.
import ./level { Level, loudest, silence }

// These constants were chosen by trials, and the first two count samples. The first span is used
// before it's complete, so that a call is found soon after the background falls.
const span_size = 16
const fewest_samples = 4

// The median of this many spans counts, so that a faint call now and then doesn't.
const spans = 7

// How far the peaks can be above that. Much more, and a chirp of 8 dB would hide a call of 16.
const top_to_peaks = 270

// A sample that's further than this above the peaks that the jitter gives is taken for a sound. It
// mustn't depend on the ceiling, or frequent calls that were once under that would hold it up.
const greatest_excess = 500

// The highest two of some samples in a row.
data Span { samples: Int = 0, highest: Level = silence, second: Level = silence }

fn Span.add(edit self, level: Level) {
  @samples += 1
  @second = max(@second, min(@highest, level))
  @highest = max(@highest, level)
}

// The longer the tail, the further apart those are, so this goes as far again.
fn Span.ceiling(self) -> Int { @highest + (@highest - @second) + top_to_peaks }

pub type Ceiling {
  pub readonly level: Int = loudest,  // It's no limit while there's nothing to go by.
  run: List<Level> = [],              // The last few samples, since one that was a sound.
  span: Span = Span {},               // The one that isn't complete yet.
  recent: List<Int> = [],             // The ceiling of each of the last few that are.
}

pub fn Ceiling.new() -> Ceiling { Ceiling {} }

pub fn Ceiling.add_sample(edit self, level: Level, peaks_by_jitter: Int) {
  if level - greatest_excess > peaks_by_jitter {
    @run.clear()
    return
  }

  // A sample that's next to a sound may have its edge in it.
  @run.push(level)
  [_, middle, _] = @run else return
  @span.add(middle)
  _ = @run.remove(0)

  if @span.samples < span_size {
    if @recent.is_empty() and @span.samples >= fewest_samples { @level = @span.ceiling() }
    return
  }

  if @recent.size == spans { _ = @recent.remove(0) }
  @recent.push(@span.ceiling())
  @span = Span {}
  @level = @recent.sorted()[@recent.size / 2]
}
