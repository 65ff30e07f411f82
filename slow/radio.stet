// Checks that a radio keeps next to none of its steady noise, though its absorb time is 100,000
// frames. It takes too long for the usual tests, so build it with `stet build`, and run that.
import activity { Detector, Settings }
import random

const settings = Settings { bands: 1024, sample_rate: 10_000_000, hop: 1000 }
const seconds = 40

fn percent_kept(seed: Int) -> F64 {
  var rng = random.new(seed), detector = Detector.new(settings), segments = List<activity.Segment>()
  for _ in 0..seconds * settings.sample_rate / settings.hop {
    segments.append(detector.push(List.filled_by(settings.bands, _ => -(1.0 - rng.float()).ln())))
  }

  samples = (segments + detector.finish()).sum(segment => segment.end - segment.start)
  100.0 * F64(samples) / F64(seconds * settings.sample_rate)
}

fn main() -> u8 {
  var has_passed = true
  for seed in 1..=4 {
    percent = percent_kept(seed)
    Console.print("seed {seed}: {percent.to_fixed(1)}% kept")
    if percent >= 1.0 { has_passed = false }
  }

  if has_passed { 0 } else { 1 }
}
