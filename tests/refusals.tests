// Which pushes and skips are refused, and what a refusal says.
import activity { BadReadings, BadSkip, Detector, Settings }
import ./scenes { Scene, defaults, edges, marks, settings_for }

test "bad readings are refused" {
  var detector = Detector.new(settings_for(2))
  expect detector.push([1.0, 1.0, 1.0]) fails :partial_frame
  expect detector.push([1.0, 1.0, 1.0, each(-1e-9, F64.nan(), F64.infinity())]) fails :not_a_power(
    3
  )
}

test "a refusal says what was wrong" {
  expect "{BadReadings.partial_frame}" == "the readings end partway through a frame"
  expect "{BadReadings.not_a_power(3)}"
    == "reading 3 is negative or isn't finite; pass powers and not decibels"
  expect "{BadReadings.stream_too_long}" == "the stream has more samples than an Int can count"
}

test "a stream is refused before its positions overflow" {
  huge = Settings { bands: 1, sample_rate: 1 << 58, hop: 1 << 58, absorb_time: 20s }
  var detector = Detector.new(huge)
  expect Scene().quiet(30).reads(1e6).play(edit detector) == []
  expect detector.push([1.0]) fails :stream_too_long
  expect detector.finish().map(segment => segment.end) == [31 << 58]
}

test "a bad skip is refused, one of 0 does nothing, and positions are exact after a huge one" {
  var detector = Detector.new(Settings { ..defaults, hold_time: each(none, some(0s)) })
  expect Scene().quiet(300).play(edit detector) == []
  expect detector.skip(each(-1, Int.min_value())) fails :negative
  expect detector.skip(each(1 << 62, Int.max_value())) fails :stream_too_long
  expect detector.skip(0) == [] and detector.noise_db(0) == 0.0
  expect detector.skip(1_000_000_000_000) == []

  segments = Scene().quiet(200).call(50).quiet(200).play(edit detector) + detector.finish()
  expect segments.map(edges)
    == [(160_000_000_078_400, 160_000_000_080_000, 160_000_000_088_000, 160_000_000_091_200)]
  expect segments.map(marks) == [(0, false, false)]
}

test "a stream can be skipped up to the last sample that an Int can count" {
  last = Int.max_value()
  var detector = Detector.new(Settings { bands: 1, sample_rate: 100, hop: 1 })
  segments = Scene().skip(last - 250).quiet(200).call(49).skip(1).play(edit detector)
  expect detector.skip(1) fails :stream_too_long
  expect detector.push([1.0]) fails :stream_too_long
  expect detector.skip(0) == []
  expect (segments + detector.finish()).map(edges) == [(last - 60, last - 50, last - 1, last - 1)]
}

test "a refused skip says what was wrong" {
  expect "{BadSkip.negative}" == "the number of frames to skip can't be negative"
  expect "{BadSkip.stream_too_long}" == "the stream has more samples than an Int can count"
}
