// What's kept, and what's still found, when the background rises, climbs or falls.
import activity { Detector, Settings, detect }
import ./scenes { Between, Decibels, Scene, brisk, defaults, edges, hop, power_of, settings_for }

test "a lasting rise is absorbed in time wherever it begins, and later sounds are found above it" {
  from = 200 + each(0..124)
  var scene = Scene.steady(1, 1600)
  scene.raise(0, from, 1600, 25.0)
  scene.raise(0, 1500, 1520, 10.0)
  [(onset, offset), later] = scene.activity() else panic("there aren't just two segments")
  expect onset == from and 868 <= offset - from < 1000
  expect later == (1500, 1520)
}

test "a lasting rise is absorbed in time, even if the new noise is rougher" {
  from = 300 + 25 * each(0..5)
  readings =
    Scene.noisy(4, from, 32).readings + Scene.noisy(4, 3000, 1).readings.map(x => 300.0 * x)
  [segment] = detect(settings_for(4), readings) else panic("there isn't just one segment")
  expect segment.onset == from * hop and segment.offset < (from + 1000) * hop
}

test "so is a small rise, whose rough noise comes down near the smooth floor that it replaces" {
  from = 1000 + 25 * each(0..5)
  var scene = Scene {
    bands: 4,
    readings: Scene.noisy(4, from, 32).readings + Scene.noisy(4, 3000, 1).readings,
  }

  db = each(0.0, 2.0, 4.0, 7.0)
  for band in 0..4 { scene.raise(band, from, from + 3000, db) }
  expect scene.activity().all(((onset, offset)) => from <= onset and offset < from + 1000)
}

test "a lasting rise in narrow filters is absorbed in time" {
  var scene = Scene.filtered(3000, seed: each(1..=4))
  db = each(6.0, 20.0)
  for band in 0..26 { scene.raise(band, 1100, 3000, db) }
  expect scene.activity().all(((_, offset)) => offset < 2100)
}

test "whatever came before, a steady level is background within the absorb time" (
  before: [(Decibels, Between<0, 60>)],
  steady: Decibels,
  ripple: [u8],
  smoothing: Between<1, 10>,
  spare: Between<0, 60>,
) {
  absorb_frames = smoothing + 7 + spare
  settings = Settings { ..brisk, smoothing, absorb_time: absorb_frames * 1ms, gap: 0s }
  var readings = before.flat_map(((db, frames)) => List.filled(frames, power_of(F64(db))))
  began = readings.size

  // The level wavers by just under the margin.
  for at in 0..3 * absorb_frames {
    waver = if ripple.is_empty() { 0.0 } else { F64(ripple[at % ripple.size]) / 255.0 * 1.98 }
    readings.push(power_of(F64(steady) + waver))
  }

  for segment in detect(settings, readings) { expect segment.offset < 3 * (began + absorb_frames) }
}

test "a slow climb is never activity, however far it goes" {
  // It gains 1.9 dB in each absorb time.
  climb = List.filled_by(20_000 * 4, at => power_of(0.0019 * F64(at / 4)))
  expect detect(settings_for(4), climb) == []
}

// Steady readings that gain this many decibels in each absorb time.
fn climbing(bands: Int, db: F64) -> Scene {
  Scene {
    bands,
    readings: List.filled_by(4000 * bands, at => power_of(db * F64(at / bands) / 1000.0)),
  }
}

test "a climb starts a segment at twice the margin in each absorb time, or less in many bands" {
  (bands, ignored, kept) = each((1, 4.0, 4.1), (4, 2.5, 2.6), (32, 2.0, 2.1))
  expect climbing(bands, ignored).activity() == []
  expect climbing(bands, kept).activity() != []
}

test "a climb of well over the margin keeps a segment going until it has levelled off" {
  var scene = climbing(1, 3.0)
  scene.raise(0, 1500, 1520, 30.0)
  scene.readings.grow_by(2000, scene.readings[3999])
  [(onset, offset)] = scene.activity() else panic("there isn't just one segment")
  expect onset == 1500 and 4000 <= offset < 5000
}

test "what follows a brief dip is kept until it's absorbed" {
  settings = Settings { ..defaults, zero_is_lost: each(false, true) }
  segments = Scene().quiet(2000).reads(0.01, 20).quiet(2000).segments(settings)
  expect segments.map(edges) == [(321_600, 323_200, 477_280, 480_480)]
  expect segments[0].strength_db == 16.64
}

test "a hum that stops doesn't leave the noise under it looking like activity" {
  var scene = Scene.noisy(4, 1800, 1)
  stop = 1200 + 10 * each(0..13)
  for band in 0..4 { scene.add_tone(band, 0, stop, 30.0) }
  expect scene.segments() == []
}

test "a call is found soon after a loud background stops" {
  (bins, db) = each((1, 18.0), (4, 12.0), (32, 9.0))
  stop = 1200 + 25 * each(0..5)
  var scene = Scene.noisy(1, 1600, bins)
  scene.raise(0, 0, stop, 40.0)
  scene.add_tone(0, stop + 100, stop + 130, db)
  expect scene.activity() == [(stop + 100, stop + 130)]
}

test "a song that begins as a loud background stops isn't measured against that" {
  var scene = Scene.noisy(1, 3000, 1)
  scene.raise(0, 0, 1200, 40.0)
  for onset in 1225..2950 by 70 { scene.add_tone(0, onset, onset + 45, 16.0) }

  var detector = Detector.new(defaults)
  segments = detector.push(scene.readings)
  expect detector.noise_db(0) is some(db) and db.abs() < 6.0
  expect segments.last() is some(song) and song.onset < 1400 * hop and song.offset >= 2950 * hop
}
