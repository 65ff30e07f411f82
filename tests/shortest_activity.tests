// Clicks and other sounds that are shorter than `shortest_activity` are left out.
import activity { BandStrength, Detector, Ongoing, Settings, detect }
import ./scenes { Scene, defaults, edges, hop, marks }

const picky = Settings { ..defaults, shortest_activity: 50ms }

const click_and_call = Scene().quiet(200).call(1).quiet(99).call(50).quiet(200).readings

test "a click is left out and a call is kept, in a whole recording and in a stream" {
  segments = detect(picky, click_and_call)
  expect segments.map(edges) == [(46_400, 48_000, 56_000, 59_200)]
  expect segments[0].strength_db == 30.0

  var detector = Detector.new(picky)
  expect click_and_call.flat_map(power => detector.push([power])) + detector.finish() == segments

  all = detect(Settings { ..picky, shortest_activity: 0s }, click_and_call)
  expect all.map(edges) == [(30_400, 32_000, 32_160, 35_360), (46_400, 48_000, 56_000, 59_200)]
  expect all == detect(defaults, click_and_call)
}

test "activity that's exactly the shortest is kept" {
  expect Scene().quiet(200).call(5).quiet(200).segments(picky).map(edges)
    == [(30_400, 32_000, 32_800, 36_000)]
  expect Scene().quiet(200).call(4).quiet(200).segments(picky) == []
  longer = Settings { ..picky, shortest_activity: 50_001us }
  expect Scene().quiet(200).call(5).quiet(200).segments(longer) == []
}

test "clicks that are closer than the gap add up to a segment" {
  expect Scene().quiet(200).call(1).quiet(29).call(1).quiet(200).segments(picky).map(edges)
    == [(30_400, 32_000, 36_960, 40_160)]
  expect Scene().quiet(200).call(1).quiet(30).call(1).quiet(200).segments(picky) == []
}

test "a click that's close to a call stays part of it" {
  expect Scene().quiet(280).call(1).quiet(19).call(50).quiet(200).segments(picky).map(edges)
    == [(43_200, 44_800, 56_000, 59_200)]
}

test "a click that's left out lends the next segment neither its band nor its strength" {
  var scene = Scene.steady(2, 550)
  scene.raise(0, 200, 201, 60.0)
  scene.raise(1, 300, 350, 30.0)
  segments = detect(Settings { ..picky, bands: 2 }, scene.readings)
  expect segments.map(edges) == [(46_400, 48_000, 56_000, 59_200)]
  expect segments[0].strength_db == 30.0
  expect segments[0].bands == [BandStrength { band: 1, strength_db: 30.0 }]
}

test "a hole counts toward the length if it's inside the activity, and not if it's after it" {
  joined = Scene().quiet(200).call(1).skip(3).call(1).quiet(200).segments(picky)
  expect joined.map(edges) == [(30_400, 32_000, 32_800, 36_000)]
  expect joined.map(marks) == [(480, false, false)]
  expect Scene().quiet(200).call(4).skip(96).quiet(200).segments(picky) == []
}

test "a call that's cut off by the end of the stream is measured in the same way" {
  expect Scene().quiet(200).call(5).segments(picky).map(edges) == [(30_400, 32_000, 32_800, 32_800)]
  expect Scene().quiet(200).call(4).segments(picky) == []
}

test "a negative shortest activity is refused, and one of an hour is accepted" {
  expect Detector.new(Settings { ..picky, shortest_activity: -1ms }) fails :too_small(
    :shortest_activity
  )
  expect detect(Settings { ..picky, shortest_activity: 1h }, click_and_call) == []
}

test "a sound isn't ongoing until it's long enough, and its audio is held until that's known" {
  var detector = Detector.new(picky)
  for frame, power in click_and_call[..340] {
    expect detector.push([power]) == []
    judged = max(frame + 1 - 7, 0)
    call = Ongoing { start: 290 * hop, onset: 300 * hop, offset: judged * hop }
    expect detector.ongoing() == if judged >= 305 { some(call) } else { none }
    first_needed = if 200 <= judged < 231 { 190 } else { (judged - 10).clamp(0, 290) }
    expect detector.keep_from() == first_needed * hop
  }
}

test "a click in a call's lead-in or tail changes nothing about the call" {
  roomy = Settings { ..picky, bands: 2, lead_in: 1s, tail: 1s }
  var scene = Scene.steady(2, 550)
  scene.raise(1, 300, 350, 30.0)
  alone = detect(roomy, scene.readings)
  expect alone.map(edges) == [(32_000, 48_000, 56_000, 72_000)]

  for frame in [250, 400, 449] { scene.raise(0, frame, frame + 1, 60.0) }
  expect detect(roomy, scene.readings) == alone
}

test "two minutes of drips give just the call among them" {
  var scene = Scene.noisy(1, 12_000, 32)
  for second in 1..120 { scene.raise(0, second * 100, second * 100 + 1, 30.0) }
  scene.raise(0, 6045, 6055, 15.0)
  expect scene.segments().size == 120
  expect detect(picky, scene.readings).map(segment => (segment.onset, segment.offset))
    == [(6045 * hop, 6055 * hop)]
}

test "in many single bins a click measures long, and it takes twice the smoothing to leave it out" {
  var scene = Scene.noisy(32, 6000, 1)
  for second in 1..60 {
    for band in 0..32 { scene.add_tone(band, second * 100, second * 100 + 1, 30.0) }
  }

  expect scene.segments().size == 59
  expect detect(Settings { ..picky, bands: 32 }, scene.readings).size > 5
  expect detect(Settings { ..picky, bands: 32, shortest_activity: 160ms }, scene.readings) == []
}

test "a faint rise that starts nothing can make a drip long enough to keep" {
  settings = Settings { ..picky, bands: 2 }
  var scene = Scene.steady(2, 3000)
  scene.set(0, 1100, 1101, 1000.0)
  expect detect(settings, scene.readings) == []

  scene.set(1, 1000, 3000, 2.0)
  [segment] = detect(settings, scene.readings) else panic("there isn't just one segment")
  expect edges(segment) == (174_400, 176_000, 318_560, 321_760) and segment.strength_db == 21.0
  expect segment.bands.map(entry => entry.band) == [0, 1]
}

test "a hole as long as the gap can cut a call into pieces that are too short" {
  expect Scene().quiet(200).call(4).skip(30).call(4).quiet(200).segments(picky) == []

  joined = Scene().quiet(200).call(4).skip(29).call(4).quiet(200).segments(picky)
  expect joined.map(edges) == [(30_400, 32_000, 37_920, 41_120)] and joined[0].strength_db == 30.0
  expect joined.map(marks) == [(4640, false, false)]
}
