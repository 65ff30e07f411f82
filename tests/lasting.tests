// How long a sound is kept before it becomes background. The background reads 1.
import activity { Settings, detect }
import ./scenes { Between, Scene, defaults, hop, power_of }

test "with a reading a minute, a call is kept for as long as README.md says" {
  (absorb_time, minutes) = each((22m, 7), (60m, 42))
  settings = Settings { bands: 1, sample_rate: 1, hop: 60, absorb_time }
  readings = Scene().quiet(200).call(200).quiet(200).readings
  [call] = detect(settings, readings) else panic("there isn't just one segment")
  expect call.onset == 200 * 60 and call.offset - call.onset >= minutes * 60
}

test "whatever the smoothing, a sound is kept for as long as README.md says" (
  smoothing: Between<1, 40>,
  left: Between<0, 700>,
  delay: Between<0, 700>,
  db: Between<6, 60>,
) {
  absorb_frames = smoothing + 7 + left
  from = absorb_frames + delay
  readings = Scene().quiet(from).reads(power_of(F64(db)), 2 * absorb_frames).readings
  settings = Settings { ..defaults, smoothing, absorb_time: absorb_frames * 10ms }
  kept = (detect(settings, readings).first()?.offset else (from * hop)) / hop - from
  eighths = if db >= 22 and smoothing >= 8 { 7 } else if db >= 22 or left >= 512 { 6 } else { 0 }
  expect 8 * kept >= eighths * left and kept < absorb_frames
}

test "so is the faintest sound that's promised in noise" {
  (bins, db) = each((1, 12.0), (32, 6.0))
  from = 1200 + 8 * each(0..16)
  var scene = Scene.noisy(1, 2600, bins)
  scene.add_tone(0, from, 2600, db)
  [(onset, offset)] = scene.activity() else panic("there isn't just one segment")
  expect onset <= from and 739 <= offset - from < 1000
}
