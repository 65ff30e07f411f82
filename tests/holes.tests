// How segments are cut and marked around frames in which every band was lost.
import activity { Detector, Settings }
import ./scenes { Between, Scene, defaults, edges, hop, lossy, marks }

test "a skip returns the segment that it completes, and padding stops at it" {
  var detector = Detector.new(defaults)
  expect Scene().quiet(200).call(50).quiet(5).play(edit detector) == []
  [first] = detector.skip(145) else panic("there isn't just one segment")
  rest = Scene().call(50).quiet(200).play(edit detector) + detector.finish()
  [second] = rest else panic("there isn't just one segment")
  expect edges(first) == (30_400, 32_000, 40_000, 40_800) and marks(first) == (0, false, false)
  expect edges(second) == (64_000, 64_000, 72_000, 75_200) and marks(second) == (0, true, false)
  expect first.strength_db == 30.0 and second.strength_db == 30.0
}

test "a hole splits a call exactly when it's as long as the gap" {
  joined = Scene().quiet(200).call(30).skip(29).call(41).quiet(200).segments()
  expect joined.map(edges) == [(30_400, 32_000, 48_000, 51_200)]
  expect joined.map(marks) == [(4640, false, false)]

  split = Scene().quiet(200).call(30).skip(30).call(40).quiet(200).segments()
  expect split.map(edges) == [(30_400, 32_000, 36_800, 36_800), (41_600, 41_600, 48_000, 51_200)]
  expect split.map(marks) == [(0, false, true), (0, true, false)]
}

test "a recorder that sleeps gets its segment, and can drop all of its audio" {
  var detector = Detector.new(defaults)
  expect Scene().quiet(200).call(50).play(edit detector) == []
  expect detector.skip(360_000).map(edges) == [(30_400, 32_000, 40_000, 40_000)]
  expect detector.ongoing() is none and detector.keep_from() == (360_250 - 7) * hop
}

test "frames are a hole only if every band is lost" {
  var scene = Scene.steady(2, 500)
  scene.raise(0, 200, 300, 30.0)
  scene.lose(0, 230, 240)
  scene.lose(0, 300, 400)
  segments = scene.segments(lossy)
  expect segments.map(edges) == [(30_400, 32_000, 48_000, 51_200)]
  expect segments.map(marks) == [(0, false, false)]

  scene.lose(1, 237, 305)
  with_holes = scene.segments(lossy)
  expect with_holes.map(edges) == [(30_400, 32_000, 48_000, 48_000)]
  expect with_holes.map(marks) == [(3 * hop, false, true)]
}

test "it makes no difference how a hole is divided among skips and zeros" (
  rounds: [(Between<0, 40>, Between<0, 40>, [(Between<0, 40>, Bool)])],
  hold: Between<0, 40>,
) {
  settings = Settings { ..defaults, zero_is_lost: true, tail: 500ms, hold_time: hold * 30ms }
  var whole = Detector.new(settings), divided = Detector.new(settings)
  for (quiet, call, pieces) in rounds {
    sound = Scene().quiet(quiet).call(call)
    expect sound.play(edit divided) == sound.play(edit whole)
    segments = pieces.flat_map(((frames, is_skip)) => {
      if is_skip { divided.skip(frames) } else { divided.push(List.filled(frames, 0.0)) }
    })

    expect segments == whole.skip(pieces.sum(piece => piece.0))
    expect divided.ongoing() == whole.ongoing() and divided.keep_from() == whole.keep_from()
    expect divided.noise_db(0) == whole.noise_db(0)
  }

  expect divided.finish() == whole.finish()
}
