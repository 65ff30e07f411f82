// Steady noise isn't kept, however rough it is, even if its frames resemble each other or the
// absorb time is long.
import activity { Detector, Settings, detect }
import random
import ./scenes { Between, Scene, defaults, hop, power_of, settings_for }

test "an empty, short, silent or steady stream has no segments" {
  expect detect(settings_for(3), List.filled(3 * each(0, 1, 7, 8, 2000), each(0.0, 5.0))) == []
}

test "steady noise isn't kept, whether its bands are narrow or wide" {
  expect Scene.noisy(4, 12_000, each(1, 2, 8, 32)).segments() == []
}

test "nor is a dense crackle, though the noise is smooth between its clicks" {
  var scene = Scene.noisy(1, 12_000, 32), rng = random.new(3)
  for frame in 0..12_000 {
    if rng.chance(0.3) { scene.raise(0, frame, frame + 1, 10.0) }
  }

  expect scene.segments() == []
}

test "nor is the start of a stream, when little is known of its noise" {
  expect Scene.noisy(4, 200, each(1, 8), seed: each(0..40)).segments() == []
}

test "noise in narrow filters isn't kept, and a call in it is found in its own band" {
  set_time_limit(120s)
  var scene = Scene.filtered(60_000)
  expect scene.kept() < 0.02

  // Band 22 is at 3,162 Hz.
  onsets = List.filled_by(116, at => 2000 + 500 * at)
  for onset in onsets { scene.add_tone(22, onset, onset + 30, 10.0) }
  segments = scene.segments()
  for onset in onsets {
    expect segments.any(segment => {
      segment.onset <= onset * hop
        and segment.offset >= (onset + 30) * hop
        and segment.bands[0].band == 22
    })
  }

  expect segments.count(segment => segment.bands.size > 1) <= 5
}

// In this noise, one average happens to be about 15 dB below the mean.
test "a rare low in a single bin doesn't make the rest of a long absorb time stand out" {
  readings = Scene.noisy(1, 60_000, 1, seed: 522_897).readings
  var detector = Detector.new(Settings { ..defaults, absorb_time: 10m })
  first_half = detector.push(readings[..30_000])
  expect detector.noise_db(0) is some(db) and db.abs() < 1.5
  expect (first_half + detector.push(readings[30_000..]) + detector.finish()).size <= 2
}

// Makes one average as rare a low as this many standard deviations. A long enough absorb time has
// such a low in it, and 6 takes about a billion frames. It goes no lower than 13 dB under the mean,
// or the noise's own peaks would come near the 21.3 dB that has to be kept.
fn Scene.add_low(edit self, from: Int, smoothing: Int, bins: Int, deviations: Int) {
  rare = (1.0 - F64(deviations) / (3.0 * F64(bins * smoothing).sqrt())).powi(3)
  mean = max(rare, power_of(-13.0))
  total = @readings[from..from + smoothing].sum()
  for at in from..from + smoothing { @readings[at] *= mean * F64(smoothing) / total }
}

test "whatever its roughness, its ringing and the absorb time, next to no steady noise is kept" (
  bins: Between<1, 4>,
  tenths_carried: Between<0, 7>,
  smoothing: Between<8, 32>,
  doublings: Between<0, 12>,
  deviations: Between<0, 6>,
  has_calls: Bool,
  seed: Int,
) {
  var scene = Scene.ringing(20_000, bins, F64(tenths_carried) / 10.0, seed)
  scene.add_low(700, smoothing, bins, deviations)
  calls = if has_calls { List.filled_by(19, at => 1000 * (at + 1)) } else { [] }
  for onset in calls { scene.add_tone(0, onset, onset + 50, 30.0) }

  settings = Settings { ..defaults, smoothing, absorb_time: (1 << doublings) * 10s }
  var is_kept = List.filled(20_000, false)
  for segment in detect(settings, scene.readings) {
    for frame in segment.start / hop..segment.end / hop { is_kept[frame] = true }
  }

  // A call has its lead-in and tail, and each edge can be up to an average further out.
  for onset in calls {
    expect is_kept[onset..onset + 50].all(kept => kept)
    for frame in onset - 10 - smoothing..onset + 70 + smoothing { is_kept[frame] = false }
  }

  expect is_kept.count(kept => kept) < 200
}
