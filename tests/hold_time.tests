// A band keeps its noise through a loss that's shorter than the hold time, and otherwise forgets
// it.
import activity { Detector, Segment, Settings }
import ./scenes { Scene, defaults, edges, lossy, marks, sleepy }

test "a skip leaves the noise as it was, and nothing is kept" {
  var detector = Detector.new(defaults)
  expect Scene().quiet(300).play(edit detector) == []
  for _ in 0..20 {
    expect detector.skip(1) == [] and detector.noise_db(0) == 0.0
  }

  expect Scene().quiet(200).play(edit detector) == [] and detector.noise_db(0) == 0.0
  expect detector.finish() == []
}

test "zeros that are lost leave the noise as it was, and nothing is kept" {
  var detector = Detector.new(lossy)
  expect Scene().quiet(300).play(edit detector) == []
  for power in Scene().reads(each(0.0, -0.0), 20).quiet(200).readings {
    expect detector.push([power]) == [] and detector.noise_db(0) == 0.0
  }

  expect detector.finish() == []
}

test "without zero_is_lost, zeros are silence, and the background stands out from them" {
  segments = Scene().quiet(300).zeros(20).quiet(200).segments()
  expect segments.map(edges) == [(49_600, 51_200, 83_200, 83_200)]
  expect segments[0].strength_db == 3296.64
}

test "a lost band doesn't hold up another, and finds a call on its first frame back" {
  var scene = Scene.steady(2, 950)
  scene.lose(0, 150, 700)
  scene.raise(0, 700, 750, 30.0)
  scene.raise(1, 200, 250, 30.0)

  var detector = Detector.new(Settings { ..lossy, bands: 2 })
  expect detector.push(scene.readings[..2 * 286]) == []
  segments = detector.push(scene.readings[2 * 286..2 * 287])
  expect segments.map(edges) == [(30_400, 32_000, 40_000, 43_200)]

  all = segments + detector.push(scene.readings[2 * 287..]) + detector.finish()
  expect all[1..].map(edges) == [(110_400, 112_000, 120_000, 123_200)]
  expect all.map(marks) == [(0, false, false), (0, false, false)]
  expect all.map(segment => segment.bands.map(entry => (entry.band, entry.strength_db)))
    == [[(1, 30.0)], [(0, 30.0)]]
}

test "a recording that begins with a hole has no floor until it has had a whole average" {
  scene = Scene().zeros(20).quiet(8).call(50).quiet(200)
  whole = scene.segments(lossy)
  expect whole.map(edges) == [(3200, 4480, 12_480, 15_680)]
  expect whole.map(marks) == [(0, false, false)]

  var detector = Detector.new(lossy), segments = List<Segment>()
  for frame, power in scene.readings {
    segments.append(detector.push([power]))
    expect (detector.noise_db(0) is none) == (frame < 27)
  }

  expect segments + detector.finish() == whole
}

test "however often steady noise is lost, none is kept, and it reads as if the losses were cut out" {
  (real, lost) = each((1, 1), (3, 5), (7, 40), (200, 8), (500, 999))
  noise = Scene.noisy(1, 6000, each(1, 32)).readings
  var detector = Detector.new(defaults), unbroken = Detector.new(defaults)
  for readings in noise.chunks(real) {
    expect detector.push(readings) + detector.skip(lost) + unbroken.push(readings) == []
    expect detector.noise_db(0) == unbroken.noise_db(0)
  }

  expect detector.finish() == []
}

test "the absorb time counts only real readings" {
  segments = Scene().quiet(2000).call(300).skip(500).call(2200).quiet(200).segments()
  expect segments.map(edges)
    == [(318_400, 320_000, 368_000, 368_000), (448_000, 448_000, 557_280, 560_480)]
  expect segments.map(marks) == [(0, false, true), (0, true, false)]

  unbroken = Scene().quiet(2000).call(3000).quiet(200).segments()
  expect unbroken.map(segment => segment.offset) == [557_280 - 80_000]
}

test "a climb during a sleep is kept on waking, if the band remembers its noise" {
  scene = Scene().quiet(500).skip(30_000).reads(4.0, 500).skip(30_000).reads(4.0, 1000)
  expect scene.segments() == []

  segments = scene.segments(sleepy)
  expect segments.map(edges)
    == [(4_880_000, 4_880_000, 4_960_000, 4_960_000), (9_760_000, 9_760_000, 9_819_360, 9_822_560)]
  expect segments.map(marks) == [(0, true, true), (0, true, false)]
  expect segments.all(segment => segment.strength_db == 6.02)
}

test "the noise is remembered through a hole that's shorter than the hold time" {
  held = Scene().quiet(300).skip(999).call(50).quiet(200).segments()
  expect held.map(edges) == [(207_840, 207_840, 215_840, 219_040)]
  expect held.map(marks) == [(0, true, false)]

  var detector = Detector.new(defaults)
  expect Scene().quiet(300).skip(1000).play(edit detector) == [] and detector.noise_db(0) is none
  expect Scene().call(50).quiet(200).play(edit detector) + detector.finish() == []

  longer = Scene()
    .quiet(300)
    .skip(1000)
    .call(50)
    .quiet(200)
    .segments(Settings { ..defaults, hold_time: 1h })
  expect longer.map(edges) == [(208_000, 208_000, 216_000, 219_200)]
  expect longer.map(marks) == [(0, true, false)]
}

test "a band forgets its noise on the frame that its loss reaches the hold time" {
  (time, frames) = each((0s, 1), (10ms, 1), (11ms, 2), (500ms, 50))
  var detector = Detector.new(Settings { ..lossy, bands: 2, hold_time: time })
  for _ in 0..100 { _ = detector.push([1.0, 1.0]) }

  // One real reading starts the count again.
  for _ in 0..2 {
    _ = detector.push([1.0, 1.0])
    for _ in 1..frames { _ = detector.push([0.0, 1.0]) }
    expect detector.noise_db(0) == 0.0
  }

  _ = detector.push([0.0, 1.0])
  for _ in 0..8 {
    expect detector.noise_db(0) is none and detector.noise_db(1) == 0.0
    _ = detector.push([100.0, 1.0])
  }

  expect detector.noise_db(0) == 20.0 and detector.finish() == []
}

test "a band that forgets still judges its earlier readings, and only by earlier averages" {
  settings = Settings { ..lossy, hold_time: 0s }
  after = Scene().zeros(1).call(200)
  expect Scene().quiet(300).call(3).then(after).activity(settings) == [(300, 303)]
  expect Scene().quiet(300).reads(4.0).then(after).activity(settings) == []
}
