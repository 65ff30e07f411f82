import activity { Detector, Ongoing, Segment, Settings }
import ./scenes { Scene, defaults, hop, settings_for }

test "a recorder that drops and saves as early as it may keeps exactly the segments' samples" {
  var scene = Scene.steady(1, 1500)
  for (from, to) in [(200, 700), (731, 740), (900, 901), (1490, 1500)] {
    scene.raise(0, from, to, 30.0)
  }

  // Each sample is its own position. The recorder holds `held_from..` in memory.
  var detector = Detector.new(defaults), saved = List<Int>(), held_from = 0
  for frame, power in scene.readings {
    for segment in detector.push([power]) {
      save(edit saved, edit held_from, segment.start, segment.end)
    }

    if detector.ongoing() is some(ongoing) {
      save(edit saved, edit held_from, ongoing.start, ongoing.offset)
    }

    held_from = max(held_from, detector.keep_from())

    // That's at most the gap, and the 7 frames that are waiting to be judged.
    expect (frame + 1) * hop - held_from <= (30 + 7) * hop
  }

  for segment in detector.finish() { save(edit saved, edit held_from, segment.start, segment.end) }
  expect scene.segments().size == 4
  expect saved == scene.segments().flat_map(positions)
}

test "so does one that loses input, and it's asked for lost samples just where a segment says" {
  var scene = Scene.steady(1, 1500)
  for (from, to) in [(200, 700), (731, 740), (900, 901), (1490, 1500)] {
    scene.raise(0, from, to, 30.0)
  }

  for (from, to) in [(195, 197), (300, 320), (400, 500), (705, 706), (901, 1200), (1495, 1500)] {
    scene.lose(0, from, to)
  }

  var detector = Detector.new(defaults), segments = List<Segment>()
  var saved = List<Int>(), held_from = 0
  for power in scene.readings {
    for segment in if power == 0.0 { detector.skip(1) } else { detector.push([power]) } {
      save(edit saved, edit held_from, segment.start, segment.end)
      segments.push(segment)
    }

    if detector.ongoing() is some(ongoing) {
      save(edit saved, edit held_from, ongoing.start, ongoing.offset)
    }

    held_from = max(held_from, detector.keep_from())
  }

  for segment in detector.finish() {
    save(edit saved, edit held_from, segment.start, segment.end)
    segments.push(segment)
  }

  expect saved == segments.flat_map(positions)
  expect segments.map(segment => segment.lost_samples) == [20 * hop, 0, 0, 0, 0]
  expect saved.count(sample => scene.readings[sample / hop] == 0.0) == 20 * hop
}

fn save(edit saved: List<Int>, edit held_from: Int, start: Int, end: Int) {
  for sample in max(start, held_from)..end { saved.push(sample) }
  held_from = max(held_from, end)
}

fn positions(segment: Segment) -> List<Int> {
  List.filled_by(segment.end - segment.start, at => segment.start + at)
}

test "a segment is ongoing once its first frame has been judged" {
  var detector = Detector.new(defaults)
  expect Scene().quiet(200).reads(100.0, 7).play(edit detector) == []
  expect detector.ongoing() is none and detector.keep_from() == 190 * hop
  expect detector.push([100.0]) == []
  expect detector.ongoing() == Ongoing { start: 190 * hop, onset: 200 * hop, offset: 201 * hop }
}

test "however long a segment lasts, what's ongoing is its activity so far" {
  var detector = Detector.new(Settings { ..defaults, absorb_time: 10m })
  expect Scene().quiet(200).reads(1e4, 7).play(edit detector) == []
  for frame in 200..20_000 {
    expect detector.push([1e4]) == []
    expect detector.ongoing()
      == Ongoing { start: 190 * hop, onset: 200 * hop, offset: (frame + 1) * hop }
  }

  expect detector.finish().map(segment => (segment.start, segment.onset, segment.offset))
    == [(190 * hop, 200 * hop, 20_007 * hop)]
}

test "each band's noise can be read" {
  var detector = Detector.new(settings_for(5))
  for _ in 0..8 {
    expect detector.noise_db(0) is none
    _ = detector.push([0.001, 100.0, 1.0, 1e9, 0.0])
  }

  for band, db in [-30.0, 20.0, 0.0, 90.0, -3300.0] { expect detector.noise_db(band) == db }
}

test "the noise is its mean, and not its minimum, however rough it is" {
  var detector = Detector.new(defaults)
  _ = detector.push(Scene.noisy(1, 2000, each(1, 4, 32)).readings)
  expect detector.noise_db(0) is some(db) and db.abs() < 1.5
}
