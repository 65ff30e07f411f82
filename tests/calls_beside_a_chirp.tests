// Calls are found beside a chirp that comes and goes in their band, whether or not that's kept.
import ./scenes { Between, Scene, Tone, pulses }

// A steady tone that sounds for `length` frames, and then pauses, all through the scene. It's
// silent during any calls that are added along with it.
fn chirp_in(scene: Scene, db: F64, length: Int, pause: Int) -> List<Tone> {
  frames = scene.readings.size
  pulses(db, frames.ceil_div(length + pause), 0, length, length + pause)
    .map(tone => Tone { ..tone, to: min(tone.to, frames) })
}

fn calls_of(db: F64, count: Size, first: Int = 2000, period: Int = 503) -> List<Tone> {
  pulses(db, count, first, 30, period)
}

test "a faint chirp doesn't hide calls of 16 dB" {
  (bins, db, length) = each(
    (1, 6.0, 10),
    (2, 6.0, 10),
    (4, 6.0, 10),
    (1, 6.0, 16),
    (2, 6.0, 16),
    (1, 8.0, 10),
    (4, 8.0, 10),
  )
  calls = calls_of(16.0, 115)
  var scene = Scene.noisy(1, 60_000, bins, seed: each(1..=4))
  scene.add_tones(0, chirp_in(scene, db, length, length) + calls)
  expect scene.count_found(calls) >= 104
}

test "whatever the chirp within README.md's limit, nine in ten calls of 16 dB are found" (
  bins: Between<1, 4>,
  tenths_under: Between<0, 80>,
  length: Between<1, 60>,
  pause: Between<10, 60>,
  period: Between<90, 510>,
  seed: Int,
) {
  calls = calls_of(16.0, 100, first: period, period: period)
  var scene = Scene.noisy(1, 101 * period, bins, seed)
  scene.add_tones(0, chirp_in(scene, 8.0 - F64(tenths_under) / 10.0, length, pause) + calls)
  expect scene.count_found(calls) >= 90
}

test "calls that are too faint to be promised don't add to the chirp, and hide the others" {
  (bins, db) = each((1, 8.0), (2, 6.0), (4, 8.0))
  calls = calls_of(16.0, 60)
  fainter = calls_of(each(9.0, 11.0, 13.0), 60, first: 2250)
  var scene = Scene.noisy(1, 33_000, bins)
  scene.add_tones(0, chirp_in(scene, db, length: 10, pause: 10) + calls + fainter)
  expect scene.count_found(calls) >= 54
}

// A wide band has 32 bins, and keeps a chirp of much more than 3 dB.
test "nor does a chirp hide the fainter calls that are promised in a quiet band, or a wide one" (
  tenths_under: Between<0, 80>,
  length: Between<1, 60>,
  pause: Between<10, 60>,
  seed: Int,
) {
  (bins, loudest, quiet, db) = each((1, 8.0, 140, 12.0), (32, 3.0, 140, 6.0), (32, 3.0, 0, 8.0))
  chirp_db = loudest * (1.0 - F64(tenths_under) / 80.0)
  calls = calls_of(db, 40)
  var scene = Scene.noisy(1, 22_000, bins, seed)
  scene.add_tones(0, chirp_in(scene, chirp_db, length, quiet + pause) + calls)
  expect scene.count_found(calls) >= 36
}

test "beside a louder or quicker chirp, calls are found if they're as loud as README.md says" (
  bins: Between<1, 4>,
  db: Between<6, 30>,
  length: Between<1, 60>,
  pause: Between<1, 60>,
  seed: Int,
) {
  louder = F64(db + 10)
  calls = calls_of(if pause >= 8 { min(louder, 21.3) } else { louder }, 40)
  var scene = Scene.noisy(1, 22_000, bins, seed)
  scene.add_tones(0, chirp_in(scene, F64(db), length, pause) + calls)
  expect scene.count_found(calls) >= 36
}

test "so they are beside a chirp, one second and six seconds after the background falls" {
  (delay, db) = each((100, 19.0), (600, 16.0))
  calls = calls_of(db, 30, period: 2503)
  var scene = Scene.noisy(1, 75_000, each(1, 4))
  for at, call in calls {
    scene.raise(0, call.from - delay - 1200, call.from - delay, F64(at + 1))
  }

  scene.add_tones(0, chirp_in(scene, each(6.0, 8.0), length: 10, pause: 10) + calls)
  expect scene.count_found(calls) >= 27
}
