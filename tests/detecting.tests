import activity { BadReadings, Detector, Segment, Settings, detect }
import ./scenes { Between, Scene, defaults, edges, hop, power_of, settings_for }

test "a sound is found to the sample, with its lead-in and tail" {
  var scene = Scene.steady(2, 400)
  scene.raise(1, 200, 250, each(6.0, 20.0, 120.0))
  [segment] = scene.segments() else panic("there isn't just one segment")
  expect (segment.start, segment.onset, segment.offset, segment.end)
    == (30_400, 32_000, 40_000, 43_200)
}

test "a sound that's still going is ended by the end of the stream" {
  var scene = Scene.steady(1, 300)
  scene.raise(0, each(200, 299), 300, 30.0)
  expect scene.segments().map(segment => (segment.offset, segment.end)) == [(300 * hop, 300 * hop)]
}

test "a pause splits exactly when it's as long as the gap, however loud the sound" {
  pause = each(1, 29, 30)
  db = each(6.0, 60.0)
  var scene = Scene.steady(2, 400)
  scene.raise(0, 200, 220, db)
  scene.raise(each(0, 1), 220 + pause, 280, db)
  expect scene.activity() == if pause < 30 { [(200, 280)] } else { [(200, 220), (250, 280)] }
}

test "bands together start a segment that none would start alone" {
  var scene = Scene.steady(3, 400)
  scene.raise(0, 200, 250, 3.2)
  expect scene.activity() == []
  scene.raise(2, 200, 250, 3.2)
  expect scene.activity() == [(200, 250)]
}

// The activity in a steady band that's then this many decibels louder for 20 frames at a time.
fn activity_with_margin(margin_db: F64, rises: [F64]) -> List<(Int, Int)> {
  var scene = Scene.steady(1, 400)
  for at, db in rises { scene.raise(0, 200 + 20 * at, 220 + 20 * at, db) }
  segments = detect(Settings { ..defaults, margin_db }, scene.readings)
  segments.map(segment => (segment.onset / hop, segment.offset / hop))
}

test "it takes exactly the chosen margin of evidence to start a segment" {
  margin_db = each(0.02, 0.5, 2.0, 6.25)
  expect activity_with_margin(margin_db, [2.0 * margin_db - 0.01]) == []
  expect activity_with_margin(margin_db, [2.0 * margin_db]) == [(200, 220)]
}

test "anything over the chosen margin keeps a segment going" {
  margin_db = each(0.01, 0.5, 2.0, 6.25)
  expect activity_with_margin(margin_db, [20.0, margin_db]) == [(200, 220)]
  expect activity_with_margin(margin_db, [20.0, margin_db + 0.01]) == [(200, 240)]
}

test "a faint ending stays in its segment" {
  var scene = Scene.steady(1, 400)
  scene.raise(0, 200, 220, 20.0)
  scene.raise(0, 220, 300, 3.0)
  expect scene.activity() == [(200, 300)]
}

test "a loud steady band doesn't hide a sound in a quiet one" {
  var scene = Scene.steady(2, 400)
  scene.raise(0, 0, 400, 90.0)
  scene.raise(1, 200, 250, 10.0)
  expect scene.activity() == [(200, 250)]
}

test "bad readings are refused" {
  var detector = Detector.new(settings_for(2))
  expect detector.push([1.0, 1.0, 1.0]) fails :partial_frame
  expect detector.push([1.0, 1.0, 1.0, each(-1e-9, F64.nan(), F64.infinity())]) fails :not_a_power(
    3
  )
}

test "a refusal says what was wrong" {
  expect "{BadReadings.partial_frame}" == "the readings end partway through a frame"
  expect "{BadReadings.not_a_power(3)}"
    == "reading 3 is negative or isn't finite; pass powers and not decibels"
  expect "{BadReadings.stream_too_long}" == "the stream has more samples than an Int can count"
}

test "a stream is refused before its positions overflow" {
  huge = Settings { bands: 1, sample_rate: 1 << 58, hop: 1 << 58, absorb_time: 20s }
  var detector = Detector.new(huge)
  expect Scene().quiet(30).reads(1e6).play(edit detector) == []
  expect detector.push([1.0]) fails :stream_too_long
  expect detector.finish().map(segment => segment.end) == [31 << 58]
}

test "neither the size of the pushes nor a refused one makes a difference" (
  runs: [(Between<0, 40>, Between<0, 40>, Between<0, 12>)],
  sizes: [Between<0, 12>],
) {
  settings = Settings { ..settings_for(2), gap: 30ms, tail: 15ms, absorb_time: 400ms, smoothing: 3 }
  var readings = List<F64>()
  for (left, right, length) in runs {
    for _ in 0..length { readings.extend([power_of(F64(left)), power_of(F64(right))]) }
  }

  var detector = Detector.new(settings), segments = List<Segment>(), done = 0
  for size in sizes {
    next = min(done + 2 * size, readings.size)
    expect detector.push([0.0, 1e9, 1.0, -1.0]) fails :not_a_power(3)
    segments.append(detector.push(readings[done..next]))
    done = next
  }

  segments.append(detector.push(readings[done..]))
  expect segments + detector.finish() == detect(settings, readings)
}

test "a faint pulse that starts nothing can keep a call's segment going" {
  var scene = Scene.steady(2, 6200)
  for onset in 1000..6000 by 40 { scene.set(1, onset, onset + 20, 2.0) }
  expect scene.segments() == []

  scene.set(0, 2000, 2050, 1000.0)
  [segment] = scene.segments() else panic("there isn't just one segment")
  expect edges(segment) == (318_400, 320_000, 956_800, 960_000) and segment.strength_db == 30.0
  expect segment.bands.map(entry => entry.band) == [0, 1]
}
