// Listens to a made-up minute in a field. The wind rises by 9 dB, birds call, and at 25 s a pump
// starts and stays on. Put your own audio in place of `field_sample`.
import activity { Detector, Segment, Settings }
import math { tau }
import random

const sample_rate = 16_000
const hop = 160
const band_centers = [500.0, 1500.0, 3000.0, 5000.0]

data Sound { from: F64, to: F64, hertz: F64, amplitude: F64 }

const sounds = [
  Sound { from: 5.0, to: 5.2, hertz: 3000.0, amplitude: 0.05 },  // Two notes, with a short pause.
  Sound { from: 5.4, to: 5.6, hertz: 5000.0, amplitude: 0.03 },
  Sound { from: 14.0, to: 14.5, hertz: 1500.0, amplitude: 0.02 },
  Sound { from: 25.0, to: 60.0, hertz: 500.0, amplitude: 0.06 },  // The pump.
  Sound { from: 50.0, to: 50.3, hertz: 3000.0, amplitude: 0.15 },
]

fn field_sample(position: Int, edit rng: random.Rng) -> F64 {
  time = F64(position) / F64(sample_rate)
  var sample = 0.01 * F64(2).pow(time / 40.0) * rng.normal()
  for sound in sounds {
    if sound.from <= time < sound.to {
      sample += sound.amplitude * (tau * sound.hertz * time).sin()
    }
  }

  sample
}

// The power of one frame at one frequency, through a Hann window. An FFT gives many of these at
// once.
fn power_at(frame: [F64], hertz: F64) -> F64 {
  var real = 0.0, imaginary = 0.0
  for at, sample in frame {
    tapered = sample * (1.0 - (tau * F64(at) / F64(hop)).cos())
    angle = tau * hertz * F64(at) / F64(sample_rate)
    real += tapered * angle.cos()
    imaginary += tapered * angle.sin()
  }

  real * real + imaginary * imaginary
}

fn show(segment: Segment) {
  bands = segment.bands.map(entry => "{band_centers[entry.band]} Hz").join(", ")
  times = "{seconds(segment.start)} to {seconds(segment.end)}"
  Console.print("{times}  {segment.strength_db.to_fixed(0)} dB  {bands}")
}

fn seconds(position: Int) -> Text {
  "{(F64(position) / F64(sample_rate)).to_fixed(2)} s".pad_start(7)
}

fn main() {
  var detector = Detector.new(Settings { bands: band_centers.size, sample_rate, hop })
  var rng = random.new(7)
  for start in 0..60 * sample_rate by hop {
    frame = List.filled_by(hop, at => field_sample(start + at, edit rng))
    for segment in detector.push(band_centers.map(hertz => power_at(frame, hertz))) {
      show(segment)
    }
  }

  for segment in detector.finish() { show(segment) }
}
