// Measures how much a band's noise scatters. A wide band's hardly does, while the smoothed level of
// one bin of a spectrum roams over 10 dB, so no one distance above the floor would suit both.
//
// It compares each reading with the one before, since sounds start and stop too seldom to disturb
// that much. And it goes by the quietest recent stretch, which is the likeliest to be only noise.
import ./floor { Stagger, windows }
import ./level { Level, Rise, loudest, silence }

// How far apart two powers are, from 0 if they're equal to 1 if only one of them is 0.
pub fn jitter(a: F64, b: F64) -> F64 {
  if a == b { return 0.0 }
  ratio = min(a, b) / max(a, b)
  (1.0 - ratio) / (1.0 + ratio)
}

// The mean jitter of Gaussian noise is at its greatest, 2/pi, when nothing has been averaged.
const greatest_jitter = 0.637

// A short stretch is taken to have a few more frames of that jitter, so that a handful of readings
// which happen to agree don't pass for smooth noise.
const enough_frames = 64
const cautious_frames = 4.0

// The standard deviation of a smoothed level. Readings that deviate by a fraction d of their mean
// have a mean jitter of about 0.564 d, and d is about 4.34 d decibels.
fn deviation_of(mean_jitter: F64, smoothing: Int) -> Rise {
  (434.0 * (mean_jitter / 0.564) / F64(smoothing).sqrt()).to_int_clamped(0, loudest - silence)
}

pub fn greatest_deviation_for(smoothing: Int) -> Rise {
  claim if smoothing >= 8 { result <= 173 }

  deviation_of(greatest_jitter, smoothing)
}

// One stagger of smoothed levels.
pub data Stretch { mean: Level, deviation: Rise }

pub type Roughness {
  stagger: Stagger,
  pub readonly smoothing: Int,
  pub readonly greatest_deviation: Rise,
  pub readonly quietest: Stretch,  // Until one is complete, this is what there is of the first.
  recent: List<Stretch> = [],

  // These are for the stretch that isn't complete yet.
  frames: Int = 0,
  total_level: F64 = 0.0,
  total_jitter: F64 = 0.0,
} where 0 <= frames < stagger
  claim @greatest_deviation == greatest_deviation_for(@smoothing)

pub fn Roughness.new(stagger: Stagger, smoothing: Int, first: Level) -> Roughness {
  greatest_deviation = greatest_deviation_for(smoothing)
  quietest = Stretch { mean: first, deviation: greatest_deviation }
  Roughness { stagger, smoothing, greatest_deviation, quietest }
}

// Takes the next smoothed level, and the jitter of its newest reading.
pub fn Roughness.add(edit self, level: Level, latest_jitter: F64) {
  frames = @frames + 1
  @total_level += F64(level)
  @total_jitter += latest_jitter
  if frames < @stagger {
    @frames = frames
    if @recent.is_empty() { @quietest = @stretch(frames) }
    return
  }

  // With the incomplete one, the stretches reach back no further than the floor's longest window.
  if @recent.size == windows - 1 { _ = @recent.remove(0) }
  @recent.push(@stretch(frames))
  @quietest = @recent.min_by(stretch => stretch.mean) else never
  @frames = 0
  @total_level = 0.0
  @total_jitter = 0.0
}

fn Roughness.stretch(self, frames: Int) -> Stretch {
  caution = if frames < enough_frames { cautious_frames } else { 0.0 }
  mean_jitter = (@total_jitter + caution * greatest_jitter) / (F64(frames) + caution)
  Stretch {
    mean: (@total_level / F64(frames)).round().to_int_clamped(silence, loudest),
    deviation: deviation_of(mean_jitter, @smoothing),
  }
}
