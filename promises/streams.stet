// What holds of a whole stream, however it's divided into pushes and skips. Read this file first.
// Its functions are here for their claims, and the package's users can't import them.
import ../activity { Detector, Segment, Settings, columns, detect }
import ../noise/tuning { Averaging }
import ../proofs/absorbing { steady_is_absorbed }
import ../proofs/far_above { far_above_is_kept }
import ../proofs/lists { repeated }
import ../segments/cutter { Cutter }
import ../segments/span { Spacing, Span, Verdict }
import ./positions { are_apart, are_cut_from, are_padded }
import ./readings { is_kept }
import ./rises { rises_unaided }

pub type Call = push(List<F64>) | skip(Int)

// If a call is refused, the stream goes on without it.
pub fn record(chosen: Settings, calls: [Call]) -> List<Segment> {
  // The segments are in order, and no sample is in two of them.
  claim if succeeds {
    every later in 0..result.size {
      every earlier in 0..later { result[earlier].end <= result[later].start }
    }
  }

  // The pause between two segments lasts at least the gap.
  claim if succeeds {
    every later in 1..result.size {
      pause = result[later].onset - result[later - 1].offset
      pause * 1_000_000 >= chosen.gap.micros() * chosen.sample_rate
    }
  }

  // No segment's activity is shorter than was asked for.
  claim if succeeds {
    every segment in result {
      (segment.offset - segment.onset) * 1_000_000
        >= chosen.shortest_activity.micros() * chosen.sample_rate
    }
  }

  var detector = Detector.new(chosen), segments = List<Segment>()
  spec spacing = detector.spacing()
  for call in calls {
    invariant detector.spacing() == spacing and identical(detector.segments(), segments)

    match call {
      :push(readings) => segments.append(detector.push(readings) catch _ { continue })
      :skip(frames) => segments.append(detector.skip(frames) catch _ { continue })
    }
  }

  segments + detector.finish()
}

// These claims use only the caller's own settings and readings, so no slip in how those become
// windows and thresholds could hide in them.
pub fn detect_all(chosen: Settings, readings: [F64]) -> List<Segment> {
  // Whatever came before, readings that stay the same aren't activity for as long as `absorb_time`.
  // If some of them are lost, that goes by the time of those that are real.
  claim if succeeds {
    every from in 0..readings.size {
      if (every powers in columns(readings, chosen) { is_steady_when_real(powers, from) }) {
        every segment in result {
          ends_before_absorbed(segment, columns(readings, chosen), from, chosen)
        }
      }
    }
  }

  // However rough the noise, frames that last the shortest activity are kept if each one's reading,
  // and an average that includes it, are 21.3 dB above a recent average.
  claim if succeeds and chosen.smoothing >= 8 and chosen.margin_db == 2.0 {
    every band, powers in columns(readings, chosen) {
      every to in 0..=powers.size {
        every from in 0..to {
          if is_long_and_far_above(powers, from, to, chosen) {
            every frame in from..to { is_kept(result, band, frame, chosen.hop) }
          }
        }
      }
    }
  }

  segments = detect(chosen, readings)
  proof steady_is_absorbed(segments, columns(readings, chosen), readings.size, chosen)
  proof far_above_is_kept(segments, columns(readings, chosen), chosen)
  segments
}

// A Cutter's promises, for a whole stream of verdicts. Its tests call this too.
pub fn cut(spacing: Spacing, verdicts: [Verdict]) -> List<Span> {
  claim are_apart(result, spacing.gap)
  claim are_padded(
    result,
    spacing,
    verdicts.size * spacing.hop,
    repeated(false, verdicts.size * spacing.hop),
  )
  claim are_cut_from(result, verdicts, spacing)

  var cutter = Cutter.new(spacing), spans = List<Span>()
  for done, next in verdicts {
    invariant cutter.spacing == spacing and cutter.verdicts == verdicts[..done]
    invariant spans == cutter.spans
    invariant cutter.lost == repeated(false, done * spacing.hop)

    if cutter.step(next) is some(span) { spans.push(span) }
  }

  if cutter.unfinished() is some(span) { spans.push(span) }
  spans
}

pub spec fn is_steady_when_real(powers: [F64?], from: Int) -> Bool {
  from >= 0 and every one in from..powers.size {
    every other in from..powers.size {
      powers[one] is none or powers[other] is none or identical(powers[one], powers[other])
    }
  }
}

// The activity ends with a real reading, whose band's real readings since `from` don't yet add up
// to the absorb time.
pub spec fn ends_before_absorbed(
  segment: Segment,
  recording: [[F64?]],
  from: Int,
  chosen: Settings,
) -> Bool {
  any powers in recording {
    any frame in 0..powers.size {
      (frame + 1) * chosen.hop == segment.offset
        and is_within_absorb_time(powers, frame, from, chosen)
    }
  }
}

pub spec fn is_within_absorb_time(powers: [F64?], frame: Int, from: Int, chosen: Settings) -> Bool {
  0 <= frame < powers.size
    and powers[frame] is not none
    and count_real(powers[..frame + 1], from) * chosen.hop * 1_000_000
      < chosen.absorb_time.micros() * chosen.sample_rate
}

// How many of the readings from this frame on are real.
pub spec fn count_real(powers: [F64?], from: Int) -> Int {
  claim 0 <= result <= max(powers.size - from, 0)

  if powers.size <= max(from, 0) { return 0 }
  count_real(powers[..powers.size - 1], from) + Int(powers[powers.size - 1] is not none)
}

pub spec fn is_long_and_far_above(powers: [F64?], from: Int, to: Int, chosen: Settings) -> Bool {
  (to - from) * chosen.hop * 1_000_000 >= chosen.shortest_activity.micros() * chosen.sample_rate
    and every frame in from..to { is_far_above(powers, frame, chosen) }
}

pub spec fn is_far_above(powers: [F64?], frame: Int, chosen: Settings) -> Bool {
  any count: Int {
    any averaging: Averaging {
      is_recent(count, chosen)
        and chosen.is_averaged_by(averaging)
        and rises_unaided(powers, frame, 2130, count, averaging)
    }
  }
}

// The oldest of this many averages is no further back than seven eighths of what's left of the
// absorb time, after an average and 7 more frames.
pub spec fn is_recent(count: Int, chosen: Settings) -> Bool {
  (8 * (count - 1) + 7 * (chosen.smoothing + 7)) * chosen.hop * 1_000_000
    <= 7 * chosen.absorb_time.micros() * chosen.sample_rate
}
