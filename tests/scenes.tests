// Builds streams of readings for the other tests.
import activity { Segment, Settings, detect }
import random

// A frame lasts 10 ms, and has 160 samples. Other settings are the defaults, so the gap is 30
// frames and the absorb time is 1,000.
pub const hop = 160

pub fn settings_for(bands: Int) -> Settings { Settings { bands, sample_rate: 16_000, hop } }

pub data Scene { bands: Int, readings: List<F64> }

pub fn Scene.steady(bands: Int, frames: Int) -> Scene {
  Scene { bands, readings: List.filled(bands * frames, 1.0) }
}

// Gaussian noise with a mean power of 1, in bands that each average this many bins of a spectrum.
pub fn Scene.noisy(bands: Int, frames: Int, bins: Int, seed: Int = 1) -> Scene {
  var rng = random.new(seed), readings = List<F64>()
  for _ in 0..bands * frames {
    var total = 0.0
    for _ in 0..bins { total -= (1.0 - rng.float()).ln() }
    readings.push(total / F64(bins))
  }

  Scene { bands, readings }
}

// Adds a steady tone to noise with a power of 1, so that the two come to this many decibels.
pub fn Scene.add_tone(edit self, band: Int, from: Int, to: Int, db: F64) {
  for frame in from..to { @readings[frame * @bands + band] += power_of(db) - 1.0 }
}

// Makes one band louder by this many decibels, for the frames `from..to`.
pub fn Scene.raise(edit self, band: Int, from: Int, to: Int, db: F64) {
  for frame in from..to { @readings[frame * @bands + band] *= power_of(db) }
}

// Makes one band read 0 for the frames `from..to`.
pub fn Scene.lose(edit self, band: Int, from: Int, to: Int) {
  for frame in from..to { @readings[frame * @bands + band] = 0.0 }
}

pub fn power_of(db: F64) -> F64 { F64(10).pow(db / 10.0) }

pub fn Scene.segments(self) -> List<Segment> { detect(settings_for(@bands), @readings) }

// Each segment's activity, as a range of frames.
pub fn Scene.activity(self) -> List<(Int, Int)> {
  @segments().map(segment => (segment.onset / hop, segment.offset / hop))
}

pub fn edges(segment: Segment) -> (Int, Int, Int, Int) {
  (segment.start, segment.onset, segment.offset, segment.end)
}

// Its samples in holes, and whether its onset and its offset are clipped.
pub fn marks(segment: Segment) -> (Int, Bool, Bool) {
  (segment.lost_samples, segment.is_onset_clipped, segment.is_offset_clipped)
}
