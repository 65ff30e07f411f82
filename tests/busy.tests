// What's found in a band that's never quiet for long, or whose background has just fallen.
import activity { Detector, Settings }
import ./scenes { Scene, defaults, edges, hop }

test "a long song isn't split at its short pauses, and its soft notes aren't lost" {
  var scene = Scene.steady(1, 3300)
  for phrase in 300..3000 by 110 {
    scene.raise(0, phrase, phrase + 50, 40.0)
    scene.raise(0, phrase + 50, phrase + 90, 14.0)
  }

  expect scene.activity() == [(300, 3030)]
}

test "a call is found soon after a loud background stops" {
  (bins, db) = each((1, 18.0), (4, 12.0), (32, 9.0))
  stop = 1200 + 25 * each(0..5)
  var scene = Scene.noisy(1, 1600, bins)
  scene.raise(0, 0, stop, 40.0)
  scene.add_tone(0, stop + 100, stop + 130, db)
  expect scene.activity() == [(stop + 100, stop + 130)]
}

test "a song that begins as a loud background stops isn't measured against that" {
  var scene = Scene.noisy(1, 3000, 1)
  scene.raise(0, 0, 1200, 40.0)
  for onset in 1225..2950 by 70 { scene.add_tone(0, onset, onset + 45, 16.0) }

  var detector = Detector.new(defaults)
  segments = detector.push(scene.readings)
  expect detector.noise_db(0) is some(db) and db.abs() < 6.0
  expect segments.last() is some(song) and song.onset < 1400 * hop and song.offset >= 2950 * hop
}

test "rough calls that leave only short pauses aren't taken for the noise" {
  var scene = Scene.noisy(1, 3000, 32)
  calls = Scene.noisy(1, 3000, 1, seed: 2)
  for frame in 300..3000 {
    if frame % 120 < 80 { scene.readings[frame] += 1000.0 * calls.readings[frame] }
  }

  var detector = Detector.new(defaults)
  _ = detector.push(scene.readings)
  expect detector.noise_db(0) is some(db) and db.abs() < 1.5
}

test "songs whose pauses are barely longer than an average stay whole" {
  quick = Scene().reads(30.0, 20).quiet(10)
  expect Scene().quiet(1000).then(quick, times: 100).quiet(200).segments().map(edges)
    == [(158_400, 160_000, 638_400, 641_600)]

  fading = Scene().reads(10_000.0, 50).reads(25.0, 40).quiet(12)
  expect Scene().quiet(1000).then(fading, times: 30).quiet(200).segments().map(edges)
    == [(158_400, 160_000, 647_680, 650_880)]
}

const hurried_song = Scene().then(Scene().call(20).quiet(5), times: 120).quiet(200)

test "a pause that's shorter than the smoothing is no break, and either of two settings helps" {
  scene = Scene().quiet(1000).then(hurried_song)
  expect scene.segments().all(segment => segment.offset < 2000 * hop)

  settings = each(Settings { ..defaults, smoothing: 4 }, Settings { ..defaults, absorb_time: 1m })
  expect scene.segments(settings).map(edges) == [(158_400, 160_000, 639_200, 642_400)]
}

test "at the start of a stream, only less smoothing makes such a pause a break" {
  expect hurried_song.segments(Settings { ..defaults, absorb_time: each(10s, 1m) }) == []
  segments = hurried_song.segments(Settings { ..defaults, smoothing: each(4, 5) })
  expect segments.map(segment => (segment.onset, segment.offset)) == [(25 * hop, 2995 * hop)]
}
