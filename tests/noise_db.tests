// What `noise_db` says of a band's noise.
import activity { Detector }
import ./scenes { Scene, defaults, settings_for }

test "each band's noise can be read" {
  var detector = Detector.new(settings_for(5))
  for _ in 0..8 {
    expect detector.noise_db(0) is none
    _ = detector.push([0.001, 100.0, 1.0, 1e9, 0.0])
  }

  for band, db in [-30.0, 20.0, 0.0, 90.0, -3300.0] { expect detector.noise_db(band) == db }
}

test "the noise is its mean, and not its minimum, however rough it is" {
  var detector = Detector.new(defaults)
  _ = detector.push(Scene.noisy(1, 2000, each(1, 4, 32)).readings)
  expect detector.noise_db(0) is some(db) and db.abs() < 1.5
}

test "rough calls that leave only short pauses aren't taken for the noise" {
  var scene = Scene.noisy(1, 3000, 32)
  calls = Scene.noisy(1, 3000, 1, seed: 2)
  for frame in 300..3000 {
    if frame % 120 < 80 { scene.readings[frame] += 1000.0 * calls.readings[frame] }
  }

  var detector = Detector.new(defaults)
  _ = detector.push(scene.readings)
  expect detector.noise_db(0) is some(db) and db.abs() < 1.5
}
