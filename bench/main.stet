// Times a whole day of 32 bands at 100 frames a second. Each minute has one call.
import activity { Detector, Settings }
import random

const bands = 32
const frames_a_minute = 6000
const minutes = 24 * 60

fn main() {
  var rng = random.new(1)
  var minute = List.filled_by(bands * frames_a_minute, _ => -(1.0 - rng.float()).ln())
  for frame in 3000..3050 { minute[frame * bands + 5] += 100.0 }

  began = Clock.monotonic()
  var detector = Detector.new(Settings { bands, sample_rate: 48_000, hop: 480 }), found = 0
  for _ in 0..minutes { found += detector.push(minute).size }
  found += detector.finish().size

  seconds = (Clock.monotonic() - began).float_seconds()
  each_ns = seconds * 1e9 / F64(minutes * minute.size)
  Console.print("{found} segments in {seconds.to_fixed(1)} s, {each_ns.to_fixed(1)} ns a reading")
}
