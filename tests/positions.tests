// Where a segment begins and ends, and which pauses split it.
import activity { Settings, detect }
import ./scenes { Between, Scene, brisk, hop }

test "a sound is found to the sample, with its lead-in and tail" {
  var scene = Scene.steady(2, 400)
  scene.raise(1, 200, 250, each(6.0, 20.0, 120.0))
  [segment] = scene.segments() else panic("there isn't just one segment")
  expect (segment.start, segment.onset, segment.offset, segment.end)
    == (30_400, 32_000, 40_000, 43_200)
}

test "a sound that's still going is ended by the end of the stream" {
  var scene = Scene.steady(1, 300)
  scene.raise(0, each(200, 299), 300, 30.0)
  expect scene.segments().map(segment => (segment.offset, segment.end)) == [(300 * hop, 300 * hop)]
}

test "a pause splits exactly when it's as long as the gap, however loud the sound" {
  pause = each(1, 29, 30)
  db = each(6.0, 60.0)
  var scene = Scene.steady(2, 400)
  scene.raise(0, 200, 220, db)
  scene.raise(each(0, 1), 220 + pause, 280, db)
  expect scene.activity() == if pause < 30 { [(200, 280)] } else { [(200, 220), (250, 280)] }
}

test "loud sounds are found exactly, and are split just by the pauses that reach the gap" (
  sounds: [(Between<0, 60>, Between<0, 60>, Bool)],
  smoothing: Between<1, 10>,
  gap: Between<0, 60>,
) {
  var readings = List.filled(2 * smoothing, 1.0), expected = List<(Int, Int)>()
  for (pause, length, is_left) in sounds {
    readings.grow_by(2 * pause, 1.0)
    onset = 3 * readings.size / 2
    for _ in 0..=length {
      readings.extend(if is_left { [1e7, 1.0] } else { [1.0, 1e7] })
    }

    offset = 3 * readings.size / 2

    if expected.is_empty() or pause >= max(gap, 1) {
      expected.push((onset, offset))
    } else {
      expected[expected.size - 1].1 = offset
    }
  }

  settings = Settings { ..brisk, bands: 2, smoothing, gap: gap * 1ms, absorb_time: 1h }
  expect detect(settings, readings).map(segment => (segment.onset, segment.offset)) == expected
}
