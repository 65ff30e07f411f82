// Streams of one band with frames that are skipped. The background reads 1, and a call reads 1,000.
import activity { BadSkip, Detector, Segment, Settings }
import ./scenes { Between, Scene, defaults, edges, hop, marks, sleepy }

test "a skip leaves the noise as it was, and nothing is kept" {
  var detector = Detector.new(defaults)
  expect Scene().quiet(300).play(edit detector) == []
  for _ in 0..20 {
    expect detector.skip(1) == [] and detector.noise_db(0) == 0.0
  }

  expect Scene().quiet(200).play(edit detector) == [] and detector.noise_db(0) == 0.0
  expect detector.finish() == []
}

test "a skip returns the segment that it completes, and padding stops at it" {
  var detector = Detector.new(defaults)
  expect Scene().quiet(200).call(50).quiet(5).play(edit detector) == []
  [first] = detector.skip(145) else panic("there isn't just one segment")
  rest = Scene().call(50).quiet(200).play(edit detector) + detector.finish()
  [second] = rest else panic("there isn't just one segment")
  expect edges(first) == (30_400, 32_000, 40_000, 40_800) and marks(first) == (0, false, false)
  expect edges(second) == (64_000, 64_000, 72_000, 75_200) and marks(second) == (0, true, false)
  expect first.strength_db == 30.0 and second.strength_db == 30.0
}

test "a hole splits a call exactly when it's as long as the gap" {
  joined = Scene().quiet(200).call(30).skip(29).call(41).quiet(200).segments()
  expect joined.map(edges) == [(30_400, 32_000, 48_000, 51_200)]
  expect joined.map(marks) == [(4640, false, false)]

  split = Scene().quiet(200).call(30).skip(30).call(40).quiet(200).segments()
  expect split.map(edges) == [(30_400, 32_000, 36_800, 36_800), (41_600, 41_600, 48_000, 51_200)]
  expect split.map(marks) == [(0, false, true), (0, true, false)]
}

test "the noise is remembered through a hole that's shorter than the hold time" {
  held = Scene().quiet(300).skip(999).call(50).quiet(200).segments()
  expect held.map(edges) == [(207_840, 207_840, 215_840, 219_040)]
  expect held.map(marks) == [(0, true, false)]

  var detector = Detector.new(defaults)
  expect Scene().quiet(300).skip(1000).play(edit detector) == [] and detector.noise_db(0) is none
  expect Scene().call(50).quiet(200).play(edit detector) + detector.finish() == []

  longer = Scene()
    .quiet(300)
    .skip(1000)
    .call(50)
    .quiet(200)
    .segments(Settings { ..defaults, hold_time: 1h })
  expect longer.map(edges) == [(208_000, 208_000, 216_000, 219_200)]
  expect longer.map(marks) == [(0, true, false)]
}

fn after_call(next: Scene) -> List<Segment> {
  Scene().quiet(200).call(30).then(next).quiet(200).segments(sleepy)
}

test "a call helps a faint reading after a hole only if that's shorter than the gap" {
  call = (30_400, 32_000, 36_800, 36_800)
  expect after_call(Scene().skip(30_000).quiet(2).reads(4.0)).map(edges) == [call]
  expect after_call(Scene().skip(30).reads(4.0)).map(edges) == [call]
  expect after_call(Scene().skip(29).reads(4.0)).map(edges) == [(30_400, 32_000, 41_600, 44_800)]
  expect after_call(Scene().skip(3).quiet(2).reads(4.0)).map(edges)
    == [(30_400, 32_000, 37_760, 40_960)]
}

test "a call is found from its first frame on waking, however soon the next sleep comes" {
  long = after_call(Scene().skip(30_000).call(30))[1..]
  expect long.map(edges) == [(4_836_800, 4_836_800, 4_841_600, 4_844_800)]
  expect long.map(marks) == [(0, true, false)]

  short = after_call(Scene().skip(30_000).call(1).skip(30_000))[1..]
  expect short.map(edges) == [(4_836_800, 4_836_800, 4_836_960, 4_836_960)]
}

test "a sound between two sleeps needs to be no louder than it would without the first" {
  sound = Scene().reads(each(3.0, 4.0, 6.0, 14.0, 20.0, 1000.0), each(1..=9))
  found = [Scene().skip(30_000), Scene().quiet(100)].map(before => {
    after_call(before.then(sound).skip(30_000))[1..]
      .map(segment => (segment.offset - segment.onset, segment.strength_db))
  })

  expect found[0] == found[1]
}

test "a sound that runs into a sleep doesn't make a segment of the noise on waking" {
  false_alarms = List.filled_by(50, seed => seed).count(seed => {
    var scene = Scene.noisy(256, 430, 1, seed)
    for band in 0..256 { scene.raise(band, 300, 330, 30.0) }
    var detector = Detector.new(Settings { ..sleepy, bands: 256 })
    _ = detector.push(scene.readings[..256 * 330]) + detector.skip(30_000)
    detector.push(scene.readings[256 * 330..]) + detector.finish() != []
  })

  expect false_alarms <= 2
}

test "the absorb time counts only real readings" {
  segments = Scene().quiet(2000).call(300).skip(500).call(2200).quiet(200).segments()
  expect segments.map(edges)
    == [(318_400, 320_000, 368_000, 368_000), (448_000, 448_000, 557_280, 560_480)]
  expect segments.map(marks) == [(0, false, true), (0, true, false)]

  unbroken = Scene().quiet(2000).call(3000).quiet(200).segments()
  expect unbroken.map(segment => segment.offset) == [557_280 - 80_000]
}

test "a bad skip is refused, one of 0 does nothing, and positions are exact after a huge one" {
  var detector = Detector.new(Settings { ..defaults, hold_time: each(none, some(0s)) })
  expect Scene().quiet(300).play(edit detector) == []
  expect detector.skip(each(-1, Int.min_value())) fails :negative
  expect detector.skip(each(1 << 62, Int.max_value())) fails :stream_too_long
  expect detector.skip(0) == [] and detector.noise_db(0) == 0.0
  expect detector.skip(1_000_000_000_000) == []

  segments = Scene().quiet(200).call(50).quiet(200).play(edit detector) + detector.finish()
  expect segments.map(edges)
    == [(160_000_000_078_400, 160_000_000_080_000, 160_000_000_088_000, 160_000_000_091_200)]
  expect segments.map(marks) == [(0, false, false)]
}

test "a stream can be skipped up to the last sample that an Int can count" {
  last = Int.max_value()
  var detector = Detector.new(Settings { bands: 1, sample_rate: 100, hop: 1 })
  segments = Scene().skip(last - 250).quiet(200).call(49).skip(1).play(edit detector)
  expect detector.skip(1) fails :stream_too_long
  expect detector.push([1.0]) fails :stream_too_long
  expect detector.skip(0) == []
  expect (segments + detector.finish()).map(edges) == [(last - 60, last - 50, last - 1, last - 1)]
}

test "a recorder that sleeps gets its segment, and can drop all of its audio" {
  var detector = Detector.new(defaults)
  expect Scene().quiet(200).call(50).play(edit detector) == []
  expect detector.skip(360_000).map(edges) == [(30_400, 32_000, 40_000, 40_000)]
  expect detector.ongoing() is none and detector.keep_from() == (360_250 - 7) * hop
}

test "a refused skip says what was wrong" {
  expect "{BadSkip.negative}" == "the number of frames to skip can't be negative"
  expect "{BadSkip.stream_too_long}" == "the stream has more samples than an Int can count"
}

test "it makes no difference how a hole is divided among skips and zeros" (
  rounds: [(Between<0, 40>, Between<0, 40>, [(Between<0, 40>, Bool)])],
  hold: Between<0, 40>,
) {
  settings = Settings { ..defaults, zero_is_lost: true, tail: 500ms, hold_time: hold * 30ms }
  var whole = Detector.new(settings), divided = Detector.new(settings)
  for (quiet, call, pieces) in rounds {
    sound = Scene().quiet(quiet).call(call)
    expect sound.play(edit divided) == sound.play(edit whole)
    segments = pieces.flat_map(((frames, is_skip)) => {
      if is_skip { divided.skip(frames) } else { divided.push(List.filled(frames, 0.0)) }
    })

    expect segments == whole.skip(pieces.sum(piece => piece.0))
    expect divided.ongoing() == whole.ongoing() and divided.keep_from() == whole.keep_from()
    expect divided.noise_db(0) == whole.noise_db(0)
  }

  expect divided.finish() == whole.finish()
}

test "however often steady noise is lost, none is kept, and it reads as if the losses were cut out" {
  (real, lost) = each((1, 1), (3, 5), (7, 40), (200, 8), (500, 999))
  noise = Scene.noisy(1, 6000, each(1, 32)).readings
  var detector = Detector.new(defaults), unbroken = Detector.new(defaults)
  for readings in noise.chunks(real) {
    expect detector.push(readings) + detector.skip(lost) + unbroken.push(readings) == []
    expect detector.noise_db(0) == unbroken.noise_db(0)
  }

  expect detector.finish() == []
}

test "a climb during a sleep is kept on waking, if the band remembers its noise" {
  scene = Scene().quiet(500).skip(30_000).reads(4.0, 500).skip(30_000).reads(4.0, 1000)
  expect scene.segments() == []

  segments = scene.segments(sleepy)
  expect segments.map(edges)
    == [(4_880_000, 4_880_000, 4_960_000, 4_960_000), (9_760_000, 9_760_000, 9_819_360, 9_822_560)]
  expect segments.map(marks) == [(0, true, true), (0, true, false)]
  expect segments.all(segment => segment.strength_db == 6.02)
}
