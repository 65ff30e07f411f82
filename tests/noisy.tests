// The same default settings have to suit noise of every roughness. The noise comes from fixed
// seeds.
import activity { detect }
import random
import ./scenes { Scene, hop, power_of, settings_for }

// A peak of the noise can join a call if one average has both, so an edge can be 7 frames out.
fn is_found(call: (Int, Int), activity: (Int, Int)) -> Bool {
  call.0 - 7 <= activity.0 <= call.0 and call.1 <= activity.1 <= call.1 + 7
}

test "steady noise isn't kept, whether its bands are narrow or wide" {
  expect Scene.noisy(4, 12_000, each(1, 2, 8, 32)).segments() == []
}

test "nor is a dense crackle, though the noise is smooth between its clicks" {
  var scene = Scene.noisy(1, 12_000, 32), rng = random.new(3)
  for frame in 0..12_000 {
    if rng.chance(0.3) { scene.raise(0, frame, frame + 1, 10.0) }
  }

  expect scene.segments() == []
}

test "nor is the start of a stream, when little is known of its noise" {
  expect Scene.noisy(4, 200, each(1, 8), seed: each(0..40)).segments() == []
}

test "a call is found in noise, at its own strength and in its own band" {
  (bins, db) = each((1, 12.0), (4, 9.0), (32, 6.0), (32, 30.0))
  var scene = Scene.noisy(3, 1000, bins, seed: each(1..6))
  scene.add_tone(1, 600, 640, db)
  [segment] = scene.segments() else panic("there isn't just one segment")
  expect is_found((600, 640), (segment.onset / hop, segment.offset / hop))
  expect segment.bands.map(entry => entry.band) == [1]
  expect (segment.strength_db - db).abs() < 2.0
}

test "a call is found soon after the stream starts" {
  var scene = Scene.noisy(1, 300, 32)
  scene.add_tone(0, 30, 50, 8.0)
  expect scene.activity() == [(30, 50)]
}

test "calls that go on for minutes aren't taken for rough noise" {
  var scene = Scene.noisy(1, 12_000, 16)
  calls = List.filled_by(160, at => (200 + 70 * at, 235 + 70 * at))
  for (from, to) in calls { scene.add_tone(0, from, to, 10.0) }
  expect scene.activity() == calls
}

test "a hum that stops doesn't leave the noise under it looking like activity" {
  var scene = Scene.noisy(4, 1800, 1)
  stop = 1200 + 10 * each(0..13)
  for band in 0..4 { scene.add_tone(band, 0, stop, 30.0) }
  expect scene.segments() == []
}

test "a lasting rise is absorbed in time, even if the new noise is rougher" {
  from = 300 + 25 * each(0..5)
  readings =
    Scene.noisy(4, from, 32).readings + Scene.noisy(4, 3000, 1).readings.map(x => 300.0 * x)
  [segment] = detect(settings_for(4), readings) else panic("there isn't just one segment")
  expect segment.onset == from * hop and segment.offset < (from + 1000) * hop
}

test "so is a small rise, whose rough noise comes down near the smooth floor that it replaces" {
  from = 1000 + 25 * each(0..5)
  var scene = Scene {
    bands: 4,
    readings: Scene.noisy(4, from, 32).readings + Scene.noisy(4, 3000, 1).readings,
  }

  db = each(0.0, 2.0, 4.0, 7.0)
  for band in 0..4 { scene.raise(band, from, from + 3000, db) }
  expect scene.activity().all(((onset, offset)) => from <= onset and offset < from + 1000)
}

test "calls are found all through a day's rise and fall of 30 dB" {
  var scene = Scene.noisy(2, 60_000, 8)
  calls = List.filled_by(19, at => (3000 * (at + 1), 3000 * (at + 1) + 40))
  for (from, to) in calls { scene.add_tone(0, from, to, 12.0) }
  for at in 0..scene.readings.size {
    scene.readings[at] *= power_of(30.0 - F64((at / 2 - 30_000).abs()) / 1000.0)
  }

  found = scene.activity()
  expect found.size == calls.size
  for at, call in calls { expect is_found(call, found[at]) }
}

test "the unit of the readings makes no difference" {
  var scene = Scene.noisy(2, 1000, 4)
  scene.add_tone(0, 500, 560, 15.0)
  gain = each(1e-200, 1e-9, 1e200)
  expect detect(settings_for(2), scene.readings.map(power => power * gain)) == scene.segments()
}

test "among hundreds of narrow bands, peaks of the noise don't prolong a segment" {
  var scene = Scene.noisy(512, 3000, 1)
  calls = List.filled_by(14, at => (200 + 200 * at, 250 + 200 * at))
  for (from, to) in calls { scene.add_tone(3, from, to, 20.0) }

  found = scene.activity()
  expect found.size == calls.size
  for at, call in calls { expect is_found(call, found[at]) }
}
