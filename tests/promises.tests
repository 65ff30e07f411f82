// Tries the rules that pass through floating-point code on generated streams and settings. A frame
// is a millisecond, and has three samples.
import activity { Settings, detect }
import ./scenes { Between, power_of }

const base = Settings { bands: 1, sample_rate: 3000, hop: 3 }

type Decibels = Int where -300 <= it <= 300

test "whatever came before, a steady level is background within the absorb time" (
  before: [(Decibels, Between<0, 60>)],
  steady: Decibels,
  ripple: [u8],
  smoothing: Between<1, 10>,
  spare: Between<0, 60>,
) {
  absorb_frames = smoothing + 7 + spare
  settings = Settings { ..base, smoothing, absorb_time: absorb_frames * 1ms, gap: 0s }
  var readings = before.flat_map(((db, frames)) => List.filled(frames, power_of(F64(db))))
  began = readings.size

  // The level wavers by just under the margin.
  for at in 0..3 * absorb_frames {
    waver = if ripple.is_empty() { 0.0 } else { F64(ripple[at % ripple.size]) / 255.0 * 1.98 }
    readings.push(power_of(F64(steady) + waver))
  }

  for segment in detect(settings, readings) { expect segment.offset < 3 * (began + absorb_frames) }
}

test "loud sounds are found exactly, and are split just by the pauses that reach the gap" (
  sounds: [(Between<0, 60>, Between<0, 60>, Bool)],
  smoothing: Between<1, 10>,
  gap: Between<0, 60>,
) {
  var readings = List.filled(2 * smoothing, 1.0), expected = List<(Int, Int)>()
  for (pause, length, is_left) in sounds {
    readings.grow_by(2 * pause, 1.0)
    onset = 3 * readings.size / 2
    for _ in 0..=length {
      readings.extend(if is_left { [1e7, 1.0] } else { [1.0, 1e7] })
    }

    offset = 3 * readings.size / 2

    if expected.is_empty() or pause >= max(gap, 1) {
      expected.push((onset, offset))
    } else {
      expected[expected.size - 1].1 = offset
    }
  }

  settings = Settings { ..base, bands: 2, smoothing, gap: gap * 1ms, absorb_time: 1h }
  expect detect(settings, readings).map(segment => (segment.onset, segment.offset)) == expected
}

type Rough = Int where -30 <= it <= 0

test "however rough the past was, a sound that's 22 dB over a recent lull is kept" (
  past: [Rough],
  lull: Rough,
) {
  var readings = List<F64>()
  for _ in 0..20 { readings.append(past.map(db => power_of(F64(db)))) }
  readings.grow_by(8, power_of(F64(lull)))
  onset = 3 * readings.size
  readings.grow_by(50, power_of(F64(lull + 22)))

  segments = detect(Settings { ..base, absorb_time: 100ms }, readings)
  expect segments.any(segment => segment.onset <= onset and segment.offset == 3 * readings.size)
}

test "any powers at all give segments with sensible strengths" (
  values: [F64],
  smoothing: Between<1, 10>,
) {
  readings = values.filter(value => value.is_finite()).flat_map(value => [value.abs(), 1.0])
  for segment in detect(Settings { ..base, bands: 2, smoothing, absorb_time: 30ms }, readings) {
    expect 2.0 < segment.strength_db <= 6400.0
    expect segment.bands.map(entry => entry.band) == [0]
  }
}

type Loud = Between<12, 90>

// Shorter pauses can't be told from the lows of a crackling noise, which mustn't be kept.
type Pause = Between<20, 60>

// A sound that wavers between two levels above the background, and the pause after it, if any.
data Sound { levels: (Loud, Loud), frames: Between<0, 60>, pause: Pause? }

test "whatever sounds came before, one that's 7 dB above a pause is found at its own strength" (
  before: [Sound],
  background: Decibels,
  rounds: Between<1, 10>,
  spare: Between<0, 60>,
) {
  var levels = List<Int>()
  for _ in 0..rounds {
    for sound in before {
      for at in 0..sound.frames {
        levels.push(if at % 2 == 0 { sound.levels.0 } else { sound.levels.1 })
      }

      if sound.pause is some(frames) { levels.grow_by(frames, 0) }
    }
  }

  levels.grow_by(60, 0)
  onset = 3 * levels.size
  levels.grow_by(10, 7)

  settings = Settings { ..base, gap: 60ms, absorb_time: (200 + 50 * spare) * 1ms }
  segments = detect(settings, levels.map(db => power_of(F64(background + db))))
  expect segments.last() is some(last)
    and (last.onset, last.offset) == (onset, 3 * levels.size)
    and 5.5 <= last.strength_db <= 7.0
}

type Note = Between<8, 90>

test "however long a song goes on, its soft notes are kept and only its long pauses split it" (
  phrases: [(Note, Note, Between<0, 60>, Pause)],
  gap: Between<0, 60>,
) {
  var readings = List.filled(100, 1.0), expected = List<(Int, Int)>()
  while not phrases.is_empty() and readings.size < 3000 {
    for (first, second, length, pause) in phrases {
      onset = 3 * readings.size
      for db in [first, second] { readings.grow_by(8 + length, power_of(F64(db))) }
      if expected.last() is some(last) and onset - last.1 < 3 * gap {
        expected[expected.size - 1].1 = 3 * readings.size
      } else {
        expected.push((onset, 3 * readings.size))
      }

      readings.grow_by(pause, 1.0)
    }
  }

  segments = detect(Settings { ..base, gap: gap * 1ms, absorb_time: 1s }, readings)
  expect segments.map(segment => (segment.onset, segment.offset)) == expected
}
