// Builds streams of readings for the other tests.
import activity { Segment, Settings, detect }
import math { tau }
import random

// A frame lasts 10 ms, and has 160 samples. Other settings are the defaults, so the gap is 30
// frames and the absorb time is 1,000.
pub const hop = 160

pub fn settings_for(bands: Int) -> Settings { Settings { bands, sample_rate: 16_000, hop } }

pub data Scene { bands: Int, readings: List<F64> }

pub fn Scene.steady(bands: Int, frames: Int) -> Scene {
  Scene { bands, readings: List.filled(bands * frames, 1.0) }
}

// Gaussian noise with a mean power of 1, in bands that each average this many bins of a spectrum.
pub fn Scene.noisy(bands: Int, frames: Int, bins: Int, seed: Int = 1) -> Scene {
  var rng = random.new(seed), readings = List<F64>()
  for _ in 0..bands * frames {
    var total = 0.0
    for _ in 0..bins { total -= (1.0 - rng.float()).ln() }
    readings.push(total / F64(bins))
  }

  Scene { bands, readings }
}

// One such band, in which this share of each bin's amplitude is carried into the next frame.
pub fn Scene.ringing(frames: Int, bins: Int, carried: F64, seed: Int = 1) -> Scene {
  var rng = random.new(seed), readings = List.filled(frames, 0.0)
  fresh = (1.0 - carried * carried).sqrt()
  for _ in 0..2 * bins {
    var amplitude = rng.normal()
    for edit reading in readings {
      amplitude = carried * amplitude + fresh * rng.normal()
      reading += amplitude * amplitude / F64(2 * bins)
    }
  }

  Scene { bands: 1, readings }
}

// White noise through 26 third-octave filters, from 20 Hz to 6.3 kHz, each with a mean power of 1.
// The low ones ring for several frames.
pub fn Scene.filtered(frames: Int, seed: Int = 1) -> Scene {
  var rng = random.new(seed), scene = Scene.steady(26, frames)
  samples = List.filled_by(frames * hop, _ => rng.normal())
  for band in 0..26 {
    angle = tau * 1000.0 * power_of(F64(band - 17)) / 16_000.0
    width = angle.sin() / (2.0 * 4.32)
    gain = width / (1.0 + width)
    (ringing, damping) = (2.0 * angle.cos() / (1.0 + width), (1.0 - width) / (1.0 + width))
    var last = 0.0, before_last = 0.0
    for frame in 0..frames {
      var total = 0.0
      for at in frame * hop..(frame + 1) * hop {
        next = samples[at] + ringing * last - damping * before_last
        output = gain * (next - before_last)
        total += output * output
        before_last = last
        last = next
      }

      scene.readings[frame * 26 + band] = total / F64(hop) / gain
    }
  }

  scene
}

// Adds a steady tone to noise with a power of 1, so that the two come to this many decibels.
pub fn Scene.add_tone(edit self, band: Int, from: Int, to: Int, db: F64) {
  for frame in from..to { @readings[frame * @bands + band] += power_of(db) - 1.0 }
}

// Makes one band louder by this many decibels, for the frames `from..to`.
pub fn Scene.raise(edit self, band: Int, from: Int, to: Int, db: F64) {
  for frame in from..to { @readings[frame * @bands + band] *= power_of(db) }
}

// Makes one band read this power for the frames `from..to`.
pub fn Scene.set(edit self, band: Int, from: Int, to: Int, power: F64) {
  for frame in from..to { @readings[frame * @bands + band] = power }
}

pub fn Scene.lose(edit self, band: Int, from: Int, to: Int) { @set(band, from, to, 0.0) }

pub fn power_of(db: F64) -> F64 { F64(10).pow(db / 10.0) }

pub fn Scene.segments(self) -> List<Segment> { detect(settings_for(@bands), @readings) }

// Each segment's activity, as a range of frames.
pub fn Scene.activity(self) -> List<(Int, Int)> {
  @segments().map(segment => (segment.onset / hop, segment.offset / hop))
}

// The share of the stream that's in a segment.
pub fn Scene.kept(self, settings: Settings) -> F64 {
  samples = detect(settings, @readings).sum(segment => segment.end - segment.start)
  F64(samples) / F64(@readings.size / @bands * hop)
}

pub fn edges(segment: Segment) -> (Int, Int, Int, Int) {
  (segment.start, segment.onset, segment.offset, segment.end)
}

// Its samples in holes, and whether its onset and its offset are clipped.
pub fn marks(segment: Segment) -> (Int, Bool, Bool) {
  (segment.lost_samples, segment.is_onset_clipped, segment.is_offset_clipped)
}
