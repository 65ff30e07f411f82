// What becomes of a band whose input is lost. The background reads 1, and a call reads 1,000.
import activity { Detector, Segment, Settings, detect }
import ./scenes { Between, Scene, edges, hop, lossy, marks, power_of }

test "zeros that are lost leave the noise as it was, and nothing is kept" {
  var detector = Detector.new(lossy)
  expect Scene().quiet(300).play(edit detector) == []
  for power in Scene().reads(each(0.0, -0.0), 20).quiet(200).readings {
    expect detector.push([power]) == [] and detector.noise_db(0) == 0.0
  }

  expect detector.finish() == []
}

test "without the setting, zeros are silence, and the background stands out from them" {
  segments = Scene().quiet(300).zeros(20).quiet(200).segments()
  expect segments.map(edges) == [(49_600, 51_200, 83_200, 83_200)]
  expect segments[0].strength_db == 3296.64
}

test "a lost band doesn't hold up another, and finds a call on its first frame back" {
  var scene = Scene.steady(2, 950)
  scene.lose(0, 150, 700)
  scene.raise(0, 700, 750, 30.0)
  scene.raise(1, 200, 250, 30.0)

  var detector = Detector.new(Settings { ..lossy, bands: 2 })
  expect detector.push(scene.readings[..2 * 286]) == []
  segments = detector.push(scene.readings[2 * 286..2 * 287])
  expect segments.map(edges) == [(30_400, 32_000, 40_000, 43_200)]

  all = segments + detector.push(scene.readings[2 * 287..]) + detector.finish()
  expect all[1..].map(edges) == [(110_400, 112_000, 120_000, 123_200)]
  expect all.map(marks) == [(0, false, false), (0, false, false)]
  expect all.map(segment => segment.bands.map(entry => (entry.band, entry.strength_db)))
    == [[(1, 30.0)], [(0, 30.0)]]
}

test "a band forgets its noise on the frame that its loss reaches the hold time" {
  (time, frames) = each((0s, 1), (10ms, 1), (11ms, 2), (500ms, 50))
  var detector = Detector.new(Settings { ..lossy, bands: 2, hold_time: time })
  for _ in 0..100 { _ = detector.push([1.0, 1.0]) }

  // One real reading starts the count again.
  for _ in 0..2 {
    _ = detector.push([1.0, 1.0])
    for _ in 1..frames { _ = detector.push([0.0, 1.0]) }
    expect detector.noise_db(0) == 0.0
  }

  _ = detector.push([0.0, 1.0])
  for _ in 0..8 {
    expect detector.noise_db(0) is none and detector.noise_db(1) == 0.0
    _ = detector.push([100.0, 1.0])
  }

  expect detector.noise_db(0) == 20.0 and detector.finish() == []
}

test "a band that forgets still judges its earlier readings, and only by earlier averages" {
  settings = Settings { ..lossy, hold_time: 0s }
  after = Scene().zeros(1).call(200)
  expect Scene().quiet(300).call(3).then(after).activity(settings) == [(300, 303)]
  expect Scene().quiet(300).reads(4.0).then(after).activity(settings) == []
}

test "a reading isn't helped by an average that's completed after it has been judged" {
  lost = each(6, 7)
  found = Scene().quiet(300).reads(4.0).zeros(lost).call(20).activity(lossy)
  expect found == [(if lost == 6 { 300 } else { 308 }, 321 + lost)]
}

test "a recording that begins with a hole has no floor until it has had a whole average" {
  scene = Scene().zeros(20).quiet(8).call(50).quiet(200)
  whole = scene.segments(lossy)
  expect whole.map(edges) == [(3200, 4480, 12_480, 15_680)]
  expect whole.map(marks) == [(0, false, false)]

  var detector = Detector.new(lossy), segments = List<Segment>()
  for frame, power in scene.readings {
    segments.append(detector.push([power]))
    expect (detector.noise_db(0) is none) == (frame < 27)
  }

  expect segments + detector.finish() == whole
}

test "frames are a hole only if every band is lost" {
  var scene = Scene.steady(2, 500)
  scene.raise(0, 200, 300, 30.0)
  scene.lose(0, 230, 240)
  scene.lose(0, 300, 400)
  segments = scene.segments(lossy)
  expect segments.map(edges) == [(30_400, 32_000, 48_000, 51_200)]
  expect segments.map(marks) == [(0, false, false)]

  scene.lose(1, 237, 305)
  with_holes = scene.segments(lossy)
  expect with_holes.map(edges) == [(30_400, 32_000, 48_000, 48_000)]
  expect with_holes.map(marks) == [(3 * hop, false, true)]
}

// A reading of so many decibels, after a loss of so many frames.
data Later { lost: Between<0, 12>, db: Between<0, 30> }

test "once a band has been lost for the gap, what it heard before makes no difference" (
  sound: [Between<0, 30>],
  gap: Between<0, 12>,
  longer: Between<0, 12>,
  later: [Later],
  smoothing: Between<1, 12>,
  is_hole: Bool,
) {
  var heard = Scene(), rest = Scene()
  for db in sound.first_items(20) { heard = heard.reads(power_of(F64(db))) }
  for one in later.first_items(20) { rest = rest.zeros(one.lost / 4).reads(power_of(F64(one.db))) }
  loss = max(gap, 1) + longer
  woke = (300 + heard.readings.size + loss) * hop

  // The other band is lost along with this one, or else never.
  settings = Settings { ..lossy, bands: 2, gap: gap * 10ms, smoothing }
  found = [heard, Scene().quiet(heard.readings.size)].map(before => {
    powers = Scene().quiet(300).then(before).zeros(loss).then(rest).readings
    readings = powers.flat_map(power => [power, if is_hole { min(power, 1.0) } else { 1.0 }])
    detect(settings, readings)
      .filter(segment => segment.offset > woke)
      .map(segment => (segment.onset, segment.offset, segment.strength_db))
  })

  expect found[0] == found[1]
}
