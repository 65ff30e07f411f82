// What holds of a whole stream, however it's divided into pushes and skips. This file is only here
// for its proofs, and the package's users can't import it.
import ./activity { Detector, Segment, Settings, columns, detect }
import ./noise/average { average_from, averages_at }
import ./noise/floor { windows }
import ./noise/losses { remembered }
import ./noise/tuning { Averaging, Tuning }
import ./promises/readings { is_kept, keep_all_that_is_loud }
import ./promises/rises { is_above_floor, is_loud, rises_unaided }
import ./proofs/keeping { unbroken_is_kept }
import ./proofs/lists { repeated }
import ./segments/span { Spacing }

pub type Call = push(List<F64>) | skip(Int)

// If a call is refused, the stream goes on without it.
pub fn record(chosen: Settings, calls: [Call]) -> List<Segment> {
  // The segments are in order, and no sample is in two of them.
  claim if succeeds {
    every later in 0..result.size {
      every earlier in 0..later { result[earlier].end <= result[later].start }
    }
  }

  // The pause between two segments lasts at least the gap.
  claim if succeeds {
    every later in 1..result.size {
      pause = result[later].onset - result[later - 1].offset
      pause * 1_000_000 >= chosen.gap.micros() * chosen.sample_rate
    }
  }

  // No segment's activity is shorter than was asked for.
  claim if succeeds {
    every segment in result {
      (segment.offset - segment.onset) * 1_000_000
        >= chosen.shortest_activity.micros() * chosen.sample_rate
    }
  }

  var detector = Detector.new(chosen), segments = List<Segment>()
  spec spacing = detector.spacing()
  for call in calls {
    invariant detector.spacing() == spacing and identical(detector.segments(), segments)

    match call {
      :push(readings) => segments.append(detector.push(readings) catch _ { continue })
      :skip(frames) => segments.append(detector.skip(frames) catch _ { continue })
    }
  }

  segments + detector.finish()
}

// These claims use only the caller's own settings and readings, so no slip in how those become
// windows and thresholds could hide in them.
pub fn detect_all(chosen: Settings, readings: [F64]) -> List<Segment> {
  // Whatever came before, readings that stay the same aren't activity for as long as `absorb_time`.
  // If some of them are lost, that goes by the time of those that are real.
  claim if succeeds {
    every from in 0..readings.size {
      if (every powers in columns(readings, chosen) { is_steady_when_real(powers, from) }) {
        every segment in result {
          ends_before_absorbed(segment, columns(readings, chosen), from, chosen)
        }
      }
    }
  }

  // However rough the noise, frames that last the shortest activity are kept if each one's reading,
  // and an average that includes it, are 21.3 dB above a recent average.
  claim if succeeds and chosen.smoothing >= 8 and chosen.margin_db == 2.0 {
    every band, powers in columns(readings, chosen) {
      every to in 0..=powers.size {
        every from in 0..to {
          if is_long_and_far_above(powers, from, to, chosen) {
            every frame in from..to { is_kept(result, band, frame, chosen.hop) }
          }
        }
      }
    }
  }

  segments = detect(chosen, readings)
  spec recording = columns(readings, chosen)

  prove every tuning: Tuning {
    every from in 0..readings.size {
      every powers in recording {
        every frame in 0..powers.size {
          if chosen.is_tuned_by(tuning)
              and is_steady_when_real(powers, from)
              and is_above_floor(powers, frame, tuning) {
            is_within_absorb_time(powers, frame, from, chosen)
          }
        }
      }
    }
  } by {
    rises_in_time(powers, frame, from, chosen, tuning)
  }

  // The widest allowance is at most 17.3 dB, and the margin counts twice.
  prove every tuning: Tuning {
    every powers in recording {
      every frame in 0..powers.size {
        if chosen.is_tuned_by(tuning)
            and chosen.smoothing >= 8
            and chosen.margin_db == 2.0
            and is_far_above(powers, frame, chosen) {
          is_loud(powers, frame, tuning)
        }
      }
    }
  } by {
    is_loud_by_default(powers, frame, chosen, tuning)
  }

  prove every tuning: Tuning {
    every spacing: Spacing {
      every band, powers in recording {
        every to in 0..=powers.size {
          every from in 0..to {
            if chosen.is_tuned_by(tuning)
                and chosen.is_met_by(spacing)
                and chosen.smoothing >= 8
                and chosen.margin_db == 2.0
                and keep_all_that_is_loud(segments, recording, tuning, spacing)
                and is_long_and_far_above(powers, from, to, chosen) {
              every frame in from..to { is_kept(segments, band, frame, chosen.hop) }
            }
          }
        }
      }
    }
  } by {
    unbroken_is_kept(segments, recording, band, from, to, tuning, spacing)
  }

  segments
}

spec fn is_steady_when_real(powers: [F64?], from: Int) -> Bool {
  from >= 0 and every one in from..powers.size {
    every other in from..powers.size {
      powers[one] is none or powers[other] is none or identical(powers[one], powers[other])
    }
  }
}

// The activity ends with a real reading, whose band's real readings since `from` don't yet add up
// to the absorb time.
spec fn ends_before_absorbed(
  segment: Segment,
  recording: [[F64?]],
  from: Int,
  chosen: Settings,
) -> Bool {
  any powers in recording {
    any frame in 0..powers.size {
      (frame + 1) * chosen.hop == segment.offset
        and is_within_absorb_time(powers, frame, from, chosen)
    }
  }
}

spec fn is_within_absorb_time(powers: [F64?], frame: Int, from: Int, chosen: Settings) -> Bool {
  0 <= frame < powers.size
    and powers[frame] is not none
    and count_real(powers[..frame + 1], from) * chosen.hop * 1_000_000
      < chosen.absorb_time.micros() * chosen.sample_rate
}

// How many of the readings from this frame on are real.
spec fn count_real(powers: [F64?], from: Int) -> Int {
  claim 0 <= result <= max(powers.size - from, 0)

  if powers.size <= max(from, 0) { return 0 }
  count_real(powers[..powers.size - 1], from) + Int(powers[powers.size - 1] is not none)
}

spec fn is_long_and_far_above(powers: [F64?], from: Int, to: Int, chosen: Settings) -> Bool {
  (to - from) * chosen.hop * 1_000_000 >= chosen.shortest_activity.micros() * chosen.sample_rate
    and every frame in from..to { is_far_above(powers, frame, chosen) }
}

spec fn is_far_above(powers: [F64?], frame: Int, chosen: Settings) -> Bool {
  any count: Int {
    any averaging: Averaging {
      is_recent(count, chosen)
        and chosen.is_averaged_by(averaging)
        and rises_unaided(powers, frame, 2130, count, averaging)
    }
  }
}

// The oldest of this many averages is no further back than seven eighths of what's left of the
// absorb time, after an average and 7 more frames.
spec fn is_recent(count: Int, chosen: Settings) -> Bool {
  (8 * (count - 1) + 7 * (chosen.smoothing + 7)) * chosen.hop * 1_000_000
    <= 7 * chosen.absorb_time.micros() * chosen.sample_rate
}

// Once the longest window has only steady readings, its averages are all the same.
proof fn rises_in_time(powers: [F64?], frame: Int, from: Int, chosen: Settings, tuning: Tuning) {
  require chosen.is_tuned_by(tuning) and is_steady_when_real(powers, from)
  require is_above_floor(powers, frame, tuning)

  claim is_within_absorb_time(powers, frame, from, chosen)

  // With this many, every average that the frame is judged by would be the same, so none could
  // rise.
  count = count_real(powers[..frame + 1], from)
  if count >= tuning.smoothing - 1 + windows * tuning.stagger and powers[frame] is some(power) {
    level = average_from(repeated(power, tuning.smoothing), 0, tuning.smoothing)
    averages_are_steady(powers[..frame + 1], from, power, tuning)
    prove every around in frame..powers.size {
      if averages_at(powers[..around + 1], tuning.averaging()).last() is some(average) {
        average == level
      }
    } by {
      count_grows(powers[..around + 1], from, frame + 1)
      averages_are_steady(powers[..around + 1], from, power, tuning)
    }
  }
}

proof fn count_grows(powers: [F64?], from: Int, size: Int) {
  require 0 <= size <= powers.size

  claim count_real(powers[..size], from) <= count_real(powers, from)
}

proof fn averages_are_steady(powers: [F64?], from: Int, power: F64, tuning: Tuning) {
  require from >= 0
    and every at in from..powers.size { powers[at] is none or identical(powers[at], some(power)) }

  spec averages = averages_at(powers, tuning.averaging())
  spec count = count_real(powers, from) - tuning.smoothing + 1
  claim every at in max(averages.size - count, 0)..averages.size {
    averages[at] == average_from(repeated(power, tuning.smoothing), 0, tuning.smoothing)
  }

  steady_is_remembered(powers, from, power, tuning.hold)
}

proof fn steady_is_remembered(powers: [F64?], from: Int, power: F64, hold: Int) {
  require from >= 0
    and every at in from..powers.size { powers[at] is none or identical(powers[at], some(power)) }

  spec kept = remembered(powers, hold)
  claim every at in max(kept.size - count_real(powers, from), 0)..kept.size {
    identical(kept[at], power)
  }

  if powers.size > from {
    steady_is_remembered(powers[..powers.size - 1], from, power, hold)
  }
}

proof fn is_loud_by_default(powers: [F64?], frame: Int, chosen: Settings, tuning: Tuning) {
  require chosen.is_tuned_by(tuning) and chosen.smoothing >= 8 and chosen.margin_db == 2.0
  require is_far_above(powers, frame, chosen)

  claim is_loud(powers, frame, tuning)

  prove tuning.margin == 200
  prove chosen.hop >= 1
  prove every count: Int {
    if is_recent(count, chosen) { count <= 7 * tuning.stagger + 1 }
  }

  prove every averaging: Averaging {
    if chosen.is_averaged_by(averaging) { averaging == tuning.averaging() }
  }
}
