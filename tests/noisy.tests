// The same default settings have to suit noise of every roughness. The noise comes from fixed
// seeds.
import activity { detect }
import ./scenes { Scene, hop, settings_for }

test "a hum that stops doesn't leave the noise under it looking like activity" {
  var scene = Scene.noisy(4, 1800, 1)
  stop = 1200 + 10 * each(0..13)
  for band in 0..4 { scene.add_tone(band, 0, stop, 30.0) }
  expect scene.segments() == []
}

test "a lasting rise is absorbed in time, even if the new noise is rougher" {
  from = 300 + 25 * each(0..5)
  readings =
    Scene.noisy(4, from, 32).readings + Scene.noisy(4, 3000, 1).readings.map(x => 300.0 * x)
  [segment] = detect(settings_for(4), readings) else panic("there isn't just one segment")
  expect segment.onset == from * hop and segment.offset < (from + 1000) * hop
}

test "so is a small rise, whose rough noise comes down near the smooth floor that it replaces" {
  from = 1000 + 25 * each(0..5)
  var scene = Scene {
    bands: 4,
    readings: Scene.noisy(4, from, 32).readings + Scene.noisy(4, 3000, 1).readings,
  }

  db = each(0.0, 2.0, 4.0, 7.0)
  for band in 0..4 { scene.raise(band, from, from + 3000, db) }
  expect scene.activity().all(((onset, offset)) => from <= onset and offset < from + 1000)
}
