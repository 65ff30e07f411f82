// Which averages a reading is judged by around a loss. After one as long as the gap, no sound from
// before it helps.
import activity { Detector, Segment, Settings, detect }
import ./scenes { Between, Scene, edges, hop, lossy, marks, power_of, sleepy }

test "a reading isn't helped by an average that's completed after it has been judged" {
  lost = each(6, 7)
  found = Scene().quiet(300).reads(4.0).zeros(lost).call(20).activity(lossy)
  expect found == [(if lost == 6 { 300 } else { 308 }, 321 + lost)]
}

fn after_call(next: Scene) -> List<Segment> {
  Scene().quiet(200).call(30).then(next).quiet(200).segments(sleepy)
}

test "a call helps a faint reading after a hole only if that's shorter than the gap" {
  call = (30_400, 32_000, 36_800, 36_800)
  expect after_call(Scene().skip(30_000).quiet(2).reads(4.0)).map(edges) == [call]
  expect after_call(Scene().skip(30).reads(4.0)).map(edges) == [call]
  expect after_call(Scene().skip(29).reads(4.0)).map(edges) == [(30_400, 32_000, 41_600, 44_800)]
  expect after_call(Scene().skip(3).quiet(2).reads(4.0)).map(edges)
    == [(30_400, 32_000, 37_760, 40_960)]
}

test "a call is found from its first frame on waking, however soon the next sleep comes" {
  long = after_call(Scene().skip(30_000).call(30))[1..]
  expect long.map(edges) == [(4_836_800, 4_836_800, 4_841_600, 4_844_800)]
  expect long.map(marks) == [(0, true, false)]

  short = after_call(Scene().skip(30_000).call(1).skip(30_000))[1..]
  expect short.map(edges) == [(4_836_800, 4_836_800, 4_836_960, 4_836_960)]
}

test "a sound between two sleeps needs to be no louder than it would without the first" {
  sound = Scene().reads(each(3.0, 4.0, 6.0, 14.0, 20.0, 1000.0), each(1..=9))
  found = [Scene().skip(30_000), Scene().quiet(100)].map(before => {
    after_call(before.then(sound).skip(30_000))[1..]
      .map(segment => (segment.offset - segment.onset, segment.strength_db))
  })

  expect found[0] == found[1]
}

test "a sound that runs into a sleep doesn't make a segment of the noise on waking" {
  false_alarms = List.filled_by(50, seed => seed).count(seed => {
    var scene = Scene.noisy(256, 430, 1, seed)
    for band in 0..256 { scene.raise(band, 300, 330, 30.0) }
    var detector = Detector.new(Settings { ..sleepy, bands: 256 })
    _ = detector.push(scene.readings[..256 * 330]) + detector.skip(30_000)
    detector.push(scene.readings[256 * 330..]) + detector.finish() != []
  })

  expect false_alarms <= 2
}

// A reading of so many decibels, after a loss of so many frames.
data Later { lost: Between<0, 12>, db: Between<0, 30> }

test "once a band has been lost for the gap, what it heard before makes no difference" (
  sound: [Between<0, 30>],
  gap: Between<0, 12>,
  longer: Between<0, 12>,
  later: [Later],
  smoothing: Between<1, 12>,
  is_hole: Bool,
) {
  var heard = Scene(), rest = Scene()
  for db in sound.first_items(20) { heard = heard.reads(power_of(F64(db))) }
  for one in later.first_items(20) { rest = rest.zeros(one.lost / 4).reads(power_of(F64(one.db))) }
  loss = max(gap, 1) + longer
  woke = (300 + heard.readings.size + loss) * hop

  // The other band is lost along with this one, or else never.
  settings = Settings { ..lossy, bands: 2, gap: gap * 10ms, smoothing }
  found = [heard, Scene().quiet(heard.readings.size)].map(before => {
    powers = Scene().quiet(300).then(before).zeros(loss).then(rest).readings
    readings = powers.flat_map(power => [power, if is_hole { min(power, 1.0) } else { 1.0 }])
    detect(settings, readings)
      .filter(segment => segment.offset > woke)
      .map(segment => (segment.onset, segment.offset, segment.strength_db))
  })

  expect found[0] == found[1]
}
