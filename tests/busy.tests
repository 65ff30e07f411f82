// What's found in a band that's never quiet for long, or whose background has just fallen.
import activity { Detector }
import ./scenes { Scene, settings_for }

test "a long song isn't split at its short pauses, and its soft notes aren't lost" {
  var scene = Scene.steady(1, 3300)
  for phrase in 300..3000 by 110 {
    scene.raise(0, phrase, phrase + 50, 40.0)
    scene.raise(0, phrase + 50, phrase + 90, 14.0)
  }

  expect scene.activity() == [(300, 3030)]
}

test "a call is found soon after a loud background stops" {
  (bins, db) = each((1, 18.0), (4, 12.0), (32, 9.0))
  stop = 1200 + 25 * each(0..5)
  var scene = Scene.noisy(1, 1600, bins)
  scene.raise(0, 0, stop, 40.0)
  scene.add_tone(0, stop + 100, stop + 130, db)
  expect scene.activity() == [(stop + 100, stop + 130)]
}

test "rough calls that leave only short pauses aren't taken for the noise" {
  var scene = Scene.noisy(1, 3000, 32)
  calls = Scene.noisy(1, 3000, 1, seed: 2)
  for frame in 300..3000 {
    if frame % 120 < 80 { scene.readings[frame] += 1000.0 * calls.readings[frame] }
  }

  var detector = Detector.new(settings_for(1))
  _ = detector.push(scene.readings)
  expect detector.noise_db(0) is some(db) and db.abs() < 1.5
}
