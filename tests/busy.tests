// What's found in a band that's never quiet for long, or whose background has just fallen.
import activity { Detector, Settings, detect }
import ./scenes { Scene, edges, hop, settings_for }

test "a long song isn't split at its short pauses, and its soft notes aren't lost" {
  var scene = Scene.steady(1, 3300)
  for phrase in 300..3000 by 110 {
    scene.raise(0, phrase, phrase + 50, 40.0)
    scene.raise(0, phrase + 50, phrase + 90, 14.0)
  }

  expect scene.activity() == [(300, 3030)]
}

test "a call is found soon after a loud background stops" {
  (bins, db) = each((1, 18.0), (4, 12.0), (32, 9.0))
  stop = 1200 + 25 * each(0..5)
  var scene = Scene.noisy(1, 1600, bins)
  scene.raise(0, 0, stop, 40.0)
  scene.add_tone(0, stop + 100, stop + 130, db)
  expect scene.activity() == [(stop + 100, stop + 130)]
}

test "a song that begins as a loud background stops isn't measured against that" {
  var scene = Scene.noisy(1, 3000, 1)
  scene.raise(0, 0, 1200, 40.0)
  for onset in 1225..2950 by 70 { scene.add_tone(0, onset, onset + 45, 16.0) }

  var detector = Detector.new(settings_for(1))
  segments = detector.push(scene.readings)
  expect detector.noise_db(0) is some(db) and db.abs() < 6.0
  expect segments.last() is some(song) and song.onset < 1400 * hop and song.offset >= 2950 * hop
}

test "rough calls that leave only short pauses aren't taken for the noise" {
  var scene = Scene.noisy(1, 3000, 32)
  calls = Scene.noisy(1, 3000, 1, seed: 2)
  for frame in 300..3000 {
    if frame % 120 < 80 { scene.readings[frame] += 1000.0 * calls.readings[frame] }
  }

  var detector = Detector.new(settings_for(1))
  _ = detector.push(scene.readings)
  expect detector.noise_db(0) is some(db) and db.abs() < 1.5
}

// Some background, a phrase of readings over and over, and 200 frames of background.
fn song(before: Size, times: Size, phrase: [(Size, F64)]) -> List<F64> {
  once = phrase.flat_map(((frames, power)) => List.filled(frames, power))
  List.filled(before, 1.0) + List.filled(times, once).flat_map(all => all) + List.filled(200, 1.0)
}

test "songs whose pauses are barely longer than an average stay whole" {
  expect detect(settings_for(1), song(1000, 100, [(20, 30.0), (10, 1.0)])).map(edges)
    == [(158_400, 160_000, 638_400, 641_600)]
  expect detect(settings_for(1), song(1000, 30, [(50, 10_000.0), (40, 25.0), (12, 1.0)])).map(edges)
    == [(158_400, 160_000, 647_680, 650_880)]
}

test "a pause that's shorter than the smoothing is no break, and either of two settings helps" {
  readings = song(1000, 120, [(20, 1000.0), (5, 1.0)])
  expect detect(settings_for(1), readings).all(segment => segment.offset < 2000 * hop)

  settings = each(
    Settings { ..settings_for(1), smoothing: 4 },
    Settings { ..settings_for(1), absorb_time: 1m },
  )
  expect detect(settings, readings).map(edges) == [(158_400, 160_000, 639_200, 642_400)]
}

test "at the start of a stream, only less smoothing makes such a pause a break" {
  readings = song(0, 120, [(20, 1000.0), (5, 1.0)])
  expect detect(Settings { ..settings_for(1), absorb_time: each(10s, 1m) }, readings) == []
  segments = detect(Settings { ..settings_for(1), smoothing: each(4, 5) }, readings)
  expect segments.map(segment => (segment.onset, segment.offset)) == [(25 * hop, 2995 * hop)]
}

// README.md gives these. A wide band has 32 bins.
test "the faintest calls that are promised are found, however long the absorb time" {
  (bins, db, length, pause) = each(
    (1, 12.0, 30, 470),
    (1, 16.0, 35, 35),
    (1, 16.0, 80, 20),
    (32, 6.0, 30, 470),
    (32, 8.0, 35, 35),
    (32, 8.0, 80, 20),
  )
  settings = Settings { ..settings_for(1), gap: 100ms, absorb_time: each(10s, 10m) }
  var scene = Scene.noisy(1, 30_000, bins)
  onsets = List.filled_by(29_000 / (length + pause), at => 500 + at * (length + pause))
  for onset in onsets { scene.add_tone(0, onset, onset + length, db) }

  segments = detect(settings, scene.readings)
  expect segments.size == onsets.size
  for at, onset in onsets {
    expect segments[at].onset <= onset * hop and segments[at].offset >= (onset + length) * hop
  }
}
