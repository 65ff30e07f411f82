// How much evidence it takes to start a segment, and to keep one going.
import activity { Settings, detect }
import ./scenes { Scene, defaults, edges, hop }

test "bands together start a segment that none would start alone" {
  var scene = Scene.steady(3, 400)
  scene.raise(0, 200, 250, 3.2)
  expect scene.activity() == []
  scene.raise(2, 200, 250, 3.2)
  expect scene.activity() == [(200, 250)]
}

// The activity in a steady band that's then this many decibels louder for 20 frames at a time.
fn activity_with_margin(margin_db: F64, rises: [F64]) -> List<(Int, Int)> {
  var scene = Scene.steady(1, 400)
  for at, db in rises { scene.raise(0, 200 + 20 * at, 220 + 20 * at, db) }
  segments = detect(Settings { ..defaults, margin_db }, scene.readings)
  segments.map(segment => (segment.onset / hop, segment.offset / hop))
}

test "it takes exactly the chosen margin of evidence to start a segment" {
  margin_db = each(0.02, 0.5, 2.0, 6.25)
  expect activity_with_margin(margin_db, [2.0 * margin_db - 0.01]) == []
  expect activity_with_margin(margin_db, [2.0 * margin_db]) == [(200, 220)]
}

test "anything over the chosen margin keeps a segment going" {
  margin_db = each(0.01, 0.5, 2.0, 6.25)
  expect activity_with_margin(margin_db, [20.0, margin_db]) == [(200, 220)]
  expect activity_with_margin(margin_db, [20.0, margin_db + 0.01]) == [(200, 240)]
}

test "a faint ending stays in its segment" {
  var scene = Scene.steady(1, 400)
  scene.raise(0, 200, 220, 20.0)
  scene.raise(0, 220, 300, 3.0)
  expect scene.activity() == [(200, 300)]
}

test "a faint pulse that starts nothing can keep a call's segment going" {
  var scene = Scene.steady(2, 6200)
  for onset in 1000..6000 by 40 { scene.set(1, onset, onset + 20, 2.0) }
  expect scene.segments() == []

  scene.set(0, 2000, 2050, 1000.0)
  [segment] = scene.segments() else panic("there isn't just one segment")
  expect edges(segment) == (318_400, 320_000, 956_800, 960_000) and segment.strength_db == 30.0
  expect segment.bands.map(entry => entry.band) == [0, 1]
}

test "a loud steady band doesn't hide a sound in a quiet one" {
  var scene = Scene.steady(2, 400)
  scene.raise(0, 0, 400, 90.0)
  scene.raise(1, 200, 250, 10.0)
  expect scene.activity() == [(200, 250)]
}
