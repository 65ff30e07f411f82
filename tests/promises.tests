// Tries the rules that pass through floating-point code on generated streams and settings. A frame
// is a millisecond, and has three samples.
import activity { Settings, detect }
import ./scenes { Between, Decibels, brisk, power_of }

test "whatever came before, a steady level is background within the absorb time" (
  before: [(Decibels, Between<0, 60>)],
  steady: Decibels,
  ripple: [u8],
  smoothing: Between<1, 10>,
  spare: Between<0, 60>,
) {
  absorb_frames = smoothing + 7 + spare
  settings = Settings { ..brisk, smoothing, absorb_time: absorb_frames * 1ms, gap: 0s }
  var readings = before.flat_map(((db, frames)) => List.filled(frames, power_of(F64(db))))
  began = readings.size

  // The level wavers by just under the margin.
  for at in 0..3 * absorb_frames {
    waver = if ripple.is_empty() { 0.0 } else { F64(ripple[at % ripple.size]) / 255.0 * 1.98 }
    readings.push(power_of(F64(steady) + waver))
  }

  for segment in detect(settings, readings) { expect segment.offset < 3 * (began + absorb_frames) }
}

test "loud sounds are found exactly, and are split just by the pauses that reach the gap" (
  sounds: [(Between<0, 60>, Between<0, 60>, Bool)],
  smoothing: Between<1, 10>,
  gap: Between<0, 60>,
) {
  var readings = List.filled(2 * smoothing, 1.0), expected = List<(Int, Int)>()
  for (pause, length, is_left) in sounds {
    readings.grow_by(2 * pause, 1.0)
    onset = 3 * readings.size / 2
    for _ in 0..=length {
      readings.extend(if is_left { [1e7, 1.0] } else { [1.0, 1e7] })
    }

    offset = 3 * readings.size / 2

    if expected.is_empty() or pause >= max(gap, 1) {
      expected.push((onset, offset))
    } else {
      expected[expected.size - 1].1 = offset
    }
  }

  settings = Settings { ..brisk, bands: 2, smoothing, gap: gap * 1ms, absorb_time: 1h }
  expect detect(settings, readings).map(segment => (segment.onset, segment.offset)) == expected
}

test "any powers at all give segments with sensible strengths" (
  values: [F64],
  smoothing: Between<1, 10>,
) {
  readings = values.filter(value => value.is_finite()).flat_map(value => [value.abs(), 1.0])
  for segment in detect(Settings { ..brisk, bands: 2, smoothing, absorb_time: 30ms }, readings) {
    expect 2.0 < segment.strength_db <= 6400.0
    expect segment.bands.map(entry => entry.band) == [0]
  }
}

type Note = Between<8, 90>

test "however long a song goes on, its soft notes are kept and only its long pauses split it" (
  phrases: [(Note, Note, Between<0, 60>, Between<20, 60>)],
  gap: Between<0, 60>,
) {
  var readings = List.filled(100, 1.0), expected = List<(Int, Int)>()
  while not phrases.is_empty() and readings.size < 3000 {
    for (first, second, length, pause) in phrases {
      onset = 3 * readings.size
      for db in [first, second] { readings.grow_by(8 + length, power_of(F64(db))) }
      if expected.last() is some(last) and onset - last.1 < 3 * gap {
        expected[expected.size - 1].1 = 3 * readings.size
      } else {
        expected.push((onset, 3 * readings.size))
      }

      readings.grow_by(pause, 1.0)
    }
  }

  segments = detect(Settings { ..brisk, gap: gap * 1ms, absorb_time: 1s }, readings)
  expect segments.map(segment => (segment.onset, segment.offset)) == expected
}
