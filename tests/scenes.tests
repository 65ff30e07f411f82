// Builds the streams for the other tests. Start a Scene as steady or noisy and then change some of
// its frames, or spell out one band in order, as in `Scene().quiet(200).call(30).skip(8)`.
import activity { Detector, Segment, Settings, detect }
import math { tau }
import random

// A frame lasts 10 ms, and has 160 samples. Other settings are the defaults, so the gap is 30
// frames and the absorb time is 1,000.
pub const hop = 160

pub fn settings_for(bands: Int) -> Settings { Settings { bands, sample_rate: 16_000, hop } }

pub const defaults = settings_for(1)
pub const lossy = Settings { ..defaults, zero_is_lost: true }
pub const sleepy = Settings { ..defaults, hold_time: 10m }

// Here a frame is a millisecond, and has three samples.
pub const brisk = Settings { bands: 1, sample_rate: 3000, hop: 3 }

// The readings leave out the frames that are skipped.
pub data Scene { bands: Int, readings: List<F64>, skips: List<Skip> = [] }

// It comes after this many of the readings.
pub data Skip { after: Int, frames: Int }

// One band, with no frames yet.
pub fn Scene.new() -> Scene { Scene.steady(1, 0) }

pub fn Scene.steady(bands: Int, frames: Int) -> Scene {
  Scene { bands, readings: List.filled(bands * frames, 1.0) }
}

// Gaussian noise with a mean power of 1, in bands that each average this many bins of a spectrum.
pub fn Scene.noisy(bands: Int, frames: Int, bins: Int, seed: Int = 1) -> Scene {
  var rng = random.new(seed), readings = List<F64>()
  for _ in 0..bands * frames {
    var total = 0.0
    for _ in 0..bins { total -= (1.0 - rng.float()).ln() }
    readings.push(total / F64(bins))
  }

  Scene { bands, readings }
}

// One such band, in which this share of each bin's amplitude is carried into the next frame.
pub fn Scene.ringing(frames: Int, bins: Int, carried: F64, seed: Int = 1) -> Scene {
  var rng = random.new(seed), readings = List.filled(frames, 0.0)
  fresh = (1.0 - carried * carried).sqrt()
  for _ in 0..2 * bins {
    var amplitude = rng.normal()
    for edit reading in readings {
      amplitude = carried * amplitude + fresh * rng.normal()
      reading += amplitude * amplitude / F64(2 * bins)
    }
  }

  Scene { bands: 1, readings }
}

// White noise through 26 third-octave filters, from 20 Hz to 6.3 kHz, each with a mean power of 1.
// The low ones ring for several frames.
pub fn Scene.filtered(frames: Int, seed: Int = 1) -> Scene {
  var rng = random.new(seed), scene = Scene.steady(26, frames)
  samples = List.filled_by(frames * hop, _ => rng.normal())
  for band in 0..26 {
    angle = tau * 1000.0 * power_of(F64(band - 17)) / 16_000.0
    width = angle.sin() / (2.0 * 4.32)
    gain = width / (1.0 + width)
    (ringing, damping) = (2.0 * angle.cos() / (1.0 + width), (1.0 - width) / (1.0 + width))
    var last = 0.0, before_last = 0.0
    for frame in 0..frames {
      var total = 0.0
      for at in frame * hop..(frame + 1) * hop {
        next = samples[at] + ringing * last - damping * before_last
        output = gain * (next - before_last)
        total += output * output
        before_last = last
        last = next
      }

      scene.readings[frame * 26 + band] = total / F64(hop) / gain
    }
  }

  scene
}

// These add frames at the end. The background reads 1, and a call reads 1,000.
pub fn Scene.quiet(take self, frames: Size) -> Scene { @reads(1.0, frames) }
pub fn Scene.call(take self, frames: Size) -> Scene { @reads(1000.0, frames) }
pub fn Scene.zeros(take self, frames: Size) -> Scene { @reads(0.0, frames) }

pub fn Scene.reads(take self, power: F64, frames: Size = 1) -> Scene {
  @readings.grow_by(frames * @bands, power)
  self
}

pub fn Scene.skip(take self, frames: Int) -> Scene {
  @skips.push(Skip { after: @readings.size, frames })
  self
}

pub fn Scene.then(take self, next: Scene, times: Size = 1) -> Scene {
  for _ in 0..times {
    for skip in next.skips {
      @skips.push(Skip { ..skip, after: @readings.size + skip.after })
    }

    @readings.extend(next.readings)
  }

  self
}

// Adds a steady tone to noise with a power of 1, so that the two come to this many decibels.
pub fn Scene.add_tone(edit self, band: Int, from: Int, to: Int, db: F64) {
  for frame in from..to { @readings[frame * @bands + band] += power_of(db) - 1.0 }
}

pub data Tone { from: Int, to: Int, db: F64 }

// Tones of `length` frames, one in each period.
pub fn pulses(db: F64, count: Size, first: Int, length: Int, period: Int) -> List<Tone> {
  List.filled_by(count, at => {
    Tone { from: first + at * period, to: first + at * period + length, db }
  })
}

// Where two of the tones overlap, the earlier one in the list is silent.
pub fn Scene.add_tones(edit self, band: Int, tones: [Tone]) {
  var added = List.filled(@readings.size / @bands, 0.0)
  for tone in tones {
    for frame in tone.from..tone.to { added[frame] = power_of(tone.db) - 1.0 }
  }

  for frame, power in added { @readings[frame * @bands + band] += power }
}

// Makes one band louder by this many decibels, for the frames `from..to`.
pub fn Scene.raise(edit self, band: Int, from: Int, to: Int, db: F64) {
  for frame in from..to { @readings[frame * @bands + band] *= power_of(db) }
}

// Makes one band read this power for the frames `from..to`.
pub fn Scene.set(edit self, band: Int, from: Int, to: Int, power: F64) {
  for frame in from..to { @readings[frame * @bands + band] = power }
}

pub fn Scene.lose(edit self, band: Int, from: Int, to: Int) { @set(band, from, to, 0.0) }

pub fn power_of(db: F64) -> F64 { F64(10).pow(db / 10.0) }

// Pushes and skips the whole scene, and leaves the detector unfinished.
pub fn Scene.play(self, edit detector: Detector) -> List<Segment> {
  var segments = List<Segment>(), done = 0
  for skip in @skips {
    segments.append(detector.push(@readings[done..skip.after]) + detector.skip(skip.frames))
    done = skip.after
  }

  segments + detector.push(@readings[done..])
}

// The scene's own number of bands replaces that of the settings.
pub fn Scene.segments(self, settings: Settings = defaults) -> List<Segment> {
  chosen = Settings { ..settings, bands: @bands }
  if @skips.is_empty() { return detect(chosen, @readings) }
  var detector = Detector.new(chosen)
  @play(edit detector) + detector.finish()
}

// Each segment's activity, as a range of frames.
pub fn Scene.activity(self, settings: Settings = defaults) -> List<(Int, Int)> {
  @segments(settings).map(segment => (segment.onset / hop, segment.offset / hop))
}

// How many of the calls have some of their frames in a segment's activity.
pub fn Scene.count_found(self, calls: [Tone]) -> Int {
  found = @activity()
  calls.count(call => found.any(((from, to)) => from < call.to and call.from < to))
}

// The share of the readings that's in a segment.
pub fn Scene.kept(self) -> F64 {
  samples = @segments().sum(segment => segment.end - segment.start)
  F64(samples) / F64(@readings.size / @bands * hop)
}

pub fn edges(segment: Segment) -> (Int, Int, Int, Int) {
  (segment.start, segment.onset, segment.offset, segment.end)
}

// Its samples in holes, and whether its onset and its offset are clipped.
pub fn marks(segment: Segment) -> (Int, Bool, Bool) {
  (segment.lost_samples, segment.is_onset_clipped, segment.is_offset_clipped)
}

// These are for a test's generated parameters. Between's bounds can't be negative.
pub type Between<low, high> = Int where low <= it <= high
pub type Decibels = Int where -300 <= it <= 300
