// Which calls are found in noise. The same default settings have to suit every roughness.
import activity { Settings, detect }
import ./scenes {
  Between, Decibels, Scene, brisk, defaults, edges, hop, power_of, pulses, settings_for,
}

// A peak of the noise can join a call if one average has both, so an edge can be 7 frames out.
fn is_found(call: (Int, Int), activity: (Int, Int)) -> Bool {
  call.0 - 7 <= activity.0 <= call.0 and call.1 <= activity.1 <= call.1 + 7
}

test "a call is found in noise, at its own strength and in its own band" {
  (bins, db) = each((1, 12.0), (4, 9.0), (32, 6.0), (32, 30.0))
  var scene = Scene.noisy(3, 1000, bins, seed: each(1..6))
  scene.add_tone(1, 600, 640, db)
  [segment] = scene.segments() else panic("there isn't just one segment")
  expect is_found((600, 640), (segment.onset / hop, segment.offset / hop))
  expect segment.bands.map(entry => entry.band) == [1]
  expect (segment.strength_db - db).abs() < 2.0
}

test "a call is found soon after the stream starts" {
  var scene = Scene.noisy(1, 300, 32)
  scene.add_tone(0, 30, 50, 8.0)
  expect scene.activity() == [(30, 50)]
}

test "a call at the start of a stream needs a whole average of background before it" {
  expect Scene().quiet(7).call(50).quiet(200).segments() == []
  segments = Scene().quiet(8).call(50).quiet(200).segments()
  expect segments.map(edges) == [(0, 1280, 9280, 12_480)] and segments[0].strength_db == 19.62
}

// README.md gives these. A wide band has 32 bins.
test "the faintest calls that are promised are found, however long the absorb time" {
  (bins, db, length, pause) = each(
    (1, 12.0, 30, 470),
    (1, 16.0, 35, 35),
    (1, 16.0, 80, 20),
    (32, 6.0, 30, 470),
    (32, 8.0, 35, 35),
    (32, 8.0, 80, 20),
  )
  settings = Settings { ..defaults, gap: 100ms, absorb_time: each(10s, 10m) }
  var scene = Scene.noisy(1, 30_000, bins)
  onsets = List.filled_by(29_000 / (length + pause), at => 500 + at * (length + pause))
  for onset in onsets { scene.add_tone(0, onset, onset + length, db) }

  segments = detect(settings, scene.readings)
  expect segments.size == onsets.size
  for at, onset in onsets {
    expect segments[at].onset <= onset * hop and segments[at].offset >= (onset + length) * hop
  }
}

test "with no chirp, every call of 12 dB is found in one bin, and of 6 dB in a wide band" {
  (bins, db) = each((1, 12.0), (32, 6.0))
  calls = pulses(db, count: 115, first: 2000, length: 30, period: 503)
  var scene = Scene.noisy(1, 60_000, bins)
  scene.add_tones(0, calls)
  expect scene.count_found(calls) == 115
}

test "calls that go on for minutes aren't taken for rough noise" {
  var scene = Scene.noisy(1, 12_000, 16)
  calls = List.filled_by(160, at => (200 + 70 * at, 235 + 70 * at))
  for (from, to) in calls { scene.add_tone(0, from, to, 10.0) }
  expect scene.activity() == calls
}

test "calls are found all through a day's rise and fall of 30 dB" {
  var scene = Scene.noisy(2, 60_000, 8)
  calls = List.filled_by(19, at => (3000 * (at + 1), 3000 * (at + 1) + 40))
  for (from, to) in calls { scene.add_tone(0, from, to, 12.0) }
  for at in 0..scene.readings.size {
    scene.readings[at] *= power_of(30.0 - F64((at / 2 - 30_000).abs()) / 1000.0)
  }

  found = scene.activity()
  expect found.size == calls.size
  for at, call in calls { expect is_found(call, found[at]) }
}

test "the unit of the readings makes no difference" {
  var scene = Scene.noisy(2, 1000, 4)
  scene.add_tone(0, 500, 560, 15.0)
  gain = each(1e-200, 1e-9, 1e200)
  expect detect(settings_for(2), scene.readings.map(power => power * gain)) == scene.segments()
}

test "among hundreds of narrow bands, peaks of the noise don't prolong a segment" {
  var scene = Scene.noisy(512, 3000, 1)
  calls = List.filled_by(14, at => (200 + 200 * at, 250 + 200 * at))
  for (from, to) in calls { scene.add_tone(3, from, to, 20.0) }

  found = scene.activity()
  expect found.size == calls.size
  for at, call in calls { expect is_found(call, found[at]) }
}

type Rough = Int where -30 <= it <= 0

test "however rough the past was, a sound that's 22 dB over a recent lull is kept" (
  past: [Rough],
  lull: Rough,
) {
  var readings = List<F64>()
  for _ in 0..20 { readings.append(past.map(db => power_of(F64(db)))) }
  readings.grow_by(8, power_of(F64(lull)))
  onset = 3 * readings.size
  readings.grow_by(50, power_of(F64(lull + 22)))

  segments = detect(Settings { ..brisk, absorb_time: 100ms }, readings)
  expect segments.any(segment => segment.onset <= onset and segment.offset == 3 * readings.size)
}

type Loud = Between<12, 90>

// Shorter pauses can't be told from the lows of a crackling noise, which mustn't be kept.
type Pause = Between<20, 60>

// A sound that wavers between two levels above the background, and the pause after it, if any.
data Sound { levels: (Loud, Loud), frames: Between<0, 60>, pause: Pause? }

test "whatever sounds came before, one that's 7 dB above a pause is found at its own strength" (
  before: [Sound],
  background: Decibels,
  rounds: Between<1, 10>,
  spare: Between<0, 60>,
) {
  var levels = List<Int>()
  for _ in 0..rounds {
    for sound in before {
      for at in 0..sound.frames {
        levels.push(if at % 2 == 0 { sound.levels.0 } else { sound.levels.1 })
      }

      if sound.pause is some(frames) { levels.grow_by(frames, 0) }
    }
  }

  levels.grow_by(60, 0)
  onset = 3 * levels.size
  levels.grow_by(10, 7)

  settings = Settings { ..brisk, gap: 60ms, absorb_time: (200 + 50 * spare) * 1ms }
  segments = detect(settings, levels.map(db => power_of(F64(background + db))))
  expect segments.last() is some(last)
    and (last.onset, last.offset) == (onset, 3 * levels.size)
    and 5.5 <= last.strength_db <= 7.0
}
