// Which bands a segment lists, and how strong each is.
import activity { Segment, Settings, detect }
import ./scenes { Between, Scene, brisk, hop, settings_for }

fn strengths(segment: Segment) -> List<(Int, F64)> {
  segment.bands.map(entry => (entry.band, entry.strength_db))
}

test "a segment names its bands, strongest first, each against its own noise" {
  var scene = Scene.steady(5, 400)
  scene.raise(4, 0, 400, 50.0)
  scene.raise(4, 200, 220, 12.0)
  scene.raise(1, 230, 250, 12.0)
  scene.raise(3, 210, 240, 10.0)
  scene.raise(3, 220, 230, 20.0)
  scene.raise(2, 200, 250, 1.0)
  expect scene.segments().map(strengths) == [[(3, 30.0), (1, 12.0), (4, 12.0)]]
  expect scene.segments()[0].strength_db == 30.0
}

test "a segment's bands are its own, even when the next one cuts its tail short" {
  var scene = Scene.steady(2, 400)
  scene.raise(0, 200, 220, 30.0)
  scene.raise(1, 260, 261, 40.0)
  segments = detect(Settings { ..settings_for(2), tail: 1s }, scene.readings)
  expect segments[0].end == segments[1].onset

  // The click is one frame of the eight in an average, so it loses 9 dB.
  expect segments.map(strengths) == [[(0, 30.0)], [(1, 30.97)]]
}

test "a faint band that starts nothing isn't blamed for a later segment" {
  var scene = Scene.steady(2, 400)
  scene.raise(0, 150, 170, 3.0)
  scene.raise(1, 300, 320, 10.0)
  expect scene.segments().map(strengths) == [[(1, 10.0)]]
}

test "nor for an earlier one, if it comes after the gap but inside a longer tail" {
  var scene = Scene.steady(2, 400)
  scene.raise(0, 200, 220, 10.0)
  scene.raise(1, 250, 270, 3.0)
  segments = detect(Settings { ..settings_for(2), tail: 1s }, scene.readings)
  expect segments.map(segment => (segment.offset, segment.end)) == [(220 * hop, 320 * hop)]
  expect segments.map(strengths) == [[(0, 10.0)]]
}

test "a faint band that comes within the gap is one of the segment's" {
  var scene = Scene.steady(2, 400)
  scene.raise(0, 200, 220, 10.0)
  scene.raise(1, 249, 270, 3.0)
  expect scene.segments().map(strengths) == [[(0, 10.0), (1, 3.0)]]
}

test "any powers at all give segments with sensible strengths" (
  values: [F64],
  smoothing: Between<1, 10>,
) {
  readings = values.filter(value => value.is_finite()).flat_map(value => [value.abs(), 1.0])
  for segment in detect(Settings { ..brisk, bands: 2, smoothing, absorb_time: 30ms }, readings) {
    expect 2.0 < segment.strength_db <= 6400.0
    expect segment.bands.map(entry => entry.band) == [0]
  }
}
