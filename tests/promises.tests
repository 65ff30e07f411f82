// Tries the rules that pass through floating-point code on generated streams and settings. A frame
// is a millisecond, and has three samples.
import activity { Settings, detect }
import ./scenes { Between, brisk }

test "loud sounds are found exactly, and are split just by the pauses that reach the gap" (
  sounds: [(Between<0, 60>, Between<0, 60>, Bool)],
  smoothing: Between<1, 10>,
  gap: Between<0, 60>,
) {
  var readings = List.filled(2 * smoothing, 1.0), expected = List<(Int, Int)>()
  for (pause, length, is_left) in sounds {
    readings.grow_by(2 * pause, 1.0)
    onset = 3 * readings.size / 2
    for _ in 0..=length {
      readings.extend(if is_left { [1e7, 1.0] } else { [1.0, 1e7] })
    }

    offset = 3 * readings.size / 2

    if expected.is_empty() or pause >= max(gap, 1) {
      expected.push((onset, offset))
    } else {
      expected[expected.size - 1].1 = offset
    }
  }

  settings = Settings { ..brisk, bands: 2, smoothing, gap: gap * 1ms, absorb_time: 1h }
  expect detect(settings, readings).map(segment => (segment.onset, segment.offset)) == expected
}

test "any powers at all give segments with sensible strengths" (
  values: [F64],
  smoothing: Between<1, 10>,
) {
  readings = values.filter(value => value.is_finite()).flat_map(value => [value.abs(), 1.0])
  for segment in detect(Settings { ..brisk, bands: 2, smoothing, absorb_time: 30ms }, readings) {
    expect 2.0 < segment.strength_db <= 6400.0
    expect segment.bands.map(entry => entry.band) == [0]
  }
}
