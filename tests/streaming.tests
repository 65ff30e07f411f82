// What a recorder is told while its stream is still going, and that the size of its pushes makes no
// difference.
import activity { Detector, Ongoing, Segment, Settings, detect }
import ./scenes { Between, Scene, defaults, hop, power_of, settings_for }

// It drops and saves samples as early as it may. Each sample is its own position, and it holds
// `held_from..` in memory.
data Recorder {
  segments: List<Segment> = [],
  saved: List<Int> = [],
  held_from: Int = 0,
  most_held: Int = 0,
}

// It takes one frame at a time, and skips any that reads 0.
fn record(scene: Scene) -> Recorder {
  var detector = Detector.new(defaults), recorder = Recorder {}
  for frame, power in scene.readings {
    recorder.keep(if power == 0.0 { detector.skip(1) } else { detector.push([power]) })
    if detector.ongoing() is some(ongoing) { recorder.save(ongoing.start, ongoing.offset) }
    recorder.held_from = max(recorder.held_from, detector.keep_from())
    recorder.most_held = max(recorder.most_held, (frame + 1) * hop - recorder.held_from)
  }

  recorder.keep(detector.finish())
  recorder
}

fn Recorder.keep(edit self, segments: [Segment]) {
  for segment in segments { @save(segment.start, segment.end) }
  @segments.extend(segments)
}

fn Recorder.save(edit self, start: Int, end: Int) {
  for sample in max(start, @held_from)..end { @saved.push(sample) }
  @held_from = max(@held_from, end)
}

fn positions(segment: Segment) -> List<Int> {
  List.filled_by(segment.end - segment.start, at => segment.start + at)
}

const four_calls =
  Scene().quiet(200).call(500).quiet(31).call(9).quiet(160).call(1).quiet(589).call(10)

test "a recorder that drops and saves as early as it may keeps exactly the segments' samples" {
  recorder = record(four_calls)
  expect four_calls.segments().size == 4
  expect recorder.saved == four_calls.segments().flat_map(positions)

  // That's the gap, and the 7 frames that are waiting to be judged.
  expect recorder.most_held <= (30 + 7) * hop
}

test "so does one that loses input, and it's asked for lost samples just where a segment says" {
  var scene = four_calls
  for (from, to) in [(195, 197), (300, 320), (400, 500), (705, 706), (901, 1200), (1495, 1500)] {
    scene.lose(0, from, to)
  }

  Recorder { segments, saved, .. } = record(scene)
  expect saved == segments.flat_map(positions)
  expect segments.map(segment => segment.lost_samples) == [20 * hop, 0, 0, 0, 0]
  expect saved.count(sample => scene.readings[sample / hop] == 0.0) == 20 * hop
}

test "a segment is ongoing once its first frame has been judged" {
  var detector = Detector.new(defaults)
  expect Scene().quiet(200).reads(100.0, 7).play(edit detector) == []
  expect detector.ongoing() is none and detector.keep_from() == 190 * hop
  expect detector.push([100.0]) == []
  expect detector.ongoing() == Ongoing { start: 190 * hop, onset: 200 * hop, offset: 201 * hop }
}

test "however long a segment lasts, what's ongoing is its activity so far" {
  var detector = Detector.new(Settings { ..defaults, absorb_time: 10m })
  expect Scene().quiet(200).reads(1e4, 7).play(edit detector) == []
  for frame in 200..20_000 {
    expect detector.push([1e4]) == []
    expect detector.ongoing()
      == Ongoing { start: 190 * hop, onset: 200 * hop, offset: (frame + 1) * hop }
  }

  expect detector.finish().map(segment => (segment.start, segment.onset, segment.offset))
    == [(190 * hop, 200 * hop, 20_007 * hop)]
}

test "neither the size of the pushes nor a refused one makes a difference" (
  runs: [(Between<0, 40>, Between<0, 40>, Between<0, 12>)],
  sizes: [Between<0, 12>],
) {
  settings = Settings { ..settings_for(2), gap: 30ms, tail: 15ms, absorb_time: 400ms, smoothing: 3 }
  var readings = List<F64>()
  for (left, right, length) in runs {
    for _ in 0..length { readings.extend([power_of(F64(left)), power_of(F64(right))]) }
  }

  var detector = Detector.new(settings), segments = List<Segment>(), done = 0
  for size in sizes {
    next = min(done + 2 * size, readings.size)
    expect detector.push([0.0, 1e9, 1.0, -1.0]) fails :not_a_power(3)
    segments.append(detector.push(readings[done..next]))
    done = next
  }

  segments.append(detector.push(readings[done..]))
  expect segments + detector.finish() == detect(settings, readings)
}
