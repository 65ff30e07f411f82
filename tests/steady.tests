// Steady noise isn't kept, even if its frames resemble each other or the absorb time is long.
import activity { Detector, Settings }
import ./scenes { Scene, hop, settings_for }

test "noise in narrow filters isn't kept, and a call in it is found in its own band" {
  set_time_limit(120s)
  var scene = Scene.filtered(60_000)
  expect scene.kept(settings_for(26)) < 0.02

  // Band 22 is at 3,162 Hz.
  onsets = List.filled_by(116, at => 2000 + 500 * at)
  for onset in onsets { scene.add_tone(22, onset, onset + 30, 10.0) }
  segments = scene.segments()
  for onset in onsets {
    expect segments.any(segment => {
      segment.onset <= onset * hop
        and segment.offset >= (onset + 30) * hop
        and segment.bands[0].band == 22
    })
  }

  expect segments.count(segment => segment.bands.size > 1) <= 5
}

// In this noise, one average happens to be about 15 dB below the mean.
test "a rare low in a single bin doesn't make the rest of a long absorb time stand out" {
  readings = Scene.noisy(1, 60_000, 1, seed: 522_897).readings
  var detector = Detector.new(Settings { ..settings_for(1), absorb_time: 10m })
  first_half = detector.push(readings[..30_000])
  expect detector.noise_db(0) is some(db) and db.abs() < 1.5
  expect (first_half + detector.push(readings[30_000..]) + detector.finish()).size <= 2
}
