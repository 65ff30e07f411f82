// How long a sound or a song is kept before it becomes background.
import activity { Settings, detect }
import ./scenes { Between, Scene, brisk, defaults, edges, hop, power_of }

test "with a reading a minute, a call is kept for as long as README.md says" {
  (absorb_time, minutes) = each((22m, 7), (60m, 42))
  settings = Settings { bands: 1, sample_rate: 1, hop: 60, absorb_time }
  readings = Scene().quiet(200).call(200).quiet(200).readings
  [call] = detect(settings, readings) else panic("there isn't just one segment")
  expect call.onset == 200 * 60 and call.offset - call.onset >= minutes * 60
}

test "whatever the smoothing, a sound is kept for as long as README.md says" (
  smoothing: Between<1, 40>,
  left: Between<0, 700>,
  delay: Between<0, 700>,
  db: Between<6, 60>,
) {
  absorb_frames = smoothing + 7 + left
  from = absorb_frames + delay
  readings = Scene().quiet(from).reads(power_of(F64(db)), 2 * absorb_frames).readings
  settings = Settings { ..defaults, smoothing, absorb_time: absorb_frames * 10ms }
  kept = (detect(settings, readings).first()?.offset else (from * hop)) / hop - from
  eighths = if db >= 22 and smoothing >= 8 { 7 } else if db >= 22 or left >= 512 { 6 } else { 0 }
  expect 8 * kept >= eighths * left and kept < absorb_frames
}

test "so is the faintest sound that's promised in noise" {
  (bins, db) = each((1, 12.0), (32, 6.0))
  from = 1200 + 8 * each(0..16)
  var scene = Scene.noisy(1, 2600, bins)
  scene.add_tone(0, from, 2600, db)
  [(onset, offset)] = scene.activity() else panic("there isn't just one segment")
  expect onset <= from and 739 <= offset - from < 1000
}

test "a long song isn't split at its short pauses, and its soft notes aren't lost" {
  var scene = Scene.steady(1, 3300)
  for phrase in 300..3000 by 110 {
    scene.raise(0, phrase, phrase + 50, 40.0)
    scene.raise(0, phrase + 50, phrase + 90, 14.0)
  }

  expect scene.activity() == [(300, 3030)]
}

test "songs whose pauses are barely longer than an average stay whole" {
  quick = Scene().reads(30.0, 20).quiet(10)
  expect Scene().quiet(1000).then(quick, times: 100).quiet(200).segments().map(edges)
    == [(158_400, 160_000, 638_400, 641_600)]

  fading = Scene().reads(10_000.0, 50).reads(25.0, 40).quiet(12)
  expect Scene().quiet(1000).then(fading, times: 30).quiet(200).segments().map(edges)
    == [(158_400, 160_000, 647_680, 650_880)]
}

type Note = Between<8, 90>

test "however long a song goes on, its soft notes are kept and only its long pauses split it" (
  phrases: [(Note, Note, Between<0, 60>, Between<20, 60>)],
  gap: Between<0, 60>,
) {
  var readings = List.filled(100, 1.0), expected = List<(Int, Int)>()
  while not phrases.is_empty() and readings.size < 3000 {
    for (first, second, length, pause) in phrases {
      onset = 3 * readings.size
      for db in [first, second] { readings.grow_by(8 + length, power_of(F64(db))) }
      if expected.last() is some(last) and onset - last.1 < 3 * gap {
        expected[expected.size - 1].1 = 3 * readings.size
      } else {
        expected.push((onset, 3 * readings.size))
      }

      readings.grow_by(pause, 1.0)
    }
  }

  segments = detect(Settings { ..brisk, gap: gap * 1ms, absorb_time: 1s }, readings)
  expect segments.map(segment => (segment.onset, segment.offset)) == expected
}

const hurried_song = Scene().then(Scene().call(20).quiet(5), times: 120).quiet(200)

test "a pause that's shorter than the smoothing is no break, and either of two settings helps" {
  scene = Scene().quiet(1000).then(hurried_song)
  expect scene.segments().all(segment => segment.offset < 2000 * hop)

  settings = each(Settings { ..defaults, smoothing: 4 }, Settings { ..defaults, absorb_time: 1m })
  expect scene.segments(settings).map(edges) == [(158_400, 160_000, 639_200, 642_400)]
}

test "at the start of a stream, only less smoothing makes such a pause a break" {
  expect hurried_song.segments(Settings { ..defaults, absorb_time: each(10s, 1m) }) == []
  segments = hurried_song.segments(Settings { ..defaults, smoothing: each(4, 5) })
  expect segments.map(segment => (segment.onset, segment.offset)) == [(25 * hop, 2995 * hop)]
}
