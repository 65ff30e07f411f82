// What a recorder relies on, in terms of its readings alone, and why that follows from how frames
// are judged and cut. There's no code here.
import ./noise/band { Band, Frame }
import ./noise/bands { are_frames_of, powers_of }
import ./noise/rises { is_above_floor, is_loud }
import ./noise/tuning { Tuning }
import ./promises/positions { holds }
import ./proofs/cutting { long_enough_is_kept }
import ./segments/segment { Segment, spans_of }
import ./segments/segmenter { are_segments_of, verdicts_on }
import ./segments/span { Spacing }

// The recording has a list of readings for each band, with none for one that was lost.
pub spec fn are_true_to(
  segments: [Segment],
  recording: [[F64?]],
  tuning: Tuning,
  spacing: Spacing,
) -> Bool {
  keep_all_that_is_loud(segments, recording, tuning, spacing) and every segment in segments {
    ends_above_floor(segment, recording, tuning, spacing.hop)
      and blames_only_rises(segment, recording, tuning, spacing.hop)
  }
}

// A frame that's loud is kept if it's part of a sound that's long enough. With a shortest activity
// of one frame or less, it's such a sound by itself.
pub spec fn keep_all_that_is_loud(
  segments: [Segment],
  recording: [[F64?]],
  tuning: Tuning,
  spacing: Spacing,
) -> Bool {
  every band, powers in recording {
    every to in 0..=powers.size {
      every from in 0..to {
        every frame in from..to {
          if is_long_sound(recording, from, to, tuning, spacing)
              and is_loud(powers, frame, tuning) {
            is_kept(segments, band, frame, spacing.hop)
          }
        }
      }
    }
  }
}

// The frames `from..to` last long enough, and begin and end with one that's loud in some band. No
// pause between such frames reaches the gap.
pub spec fn is_long_sound(
  recording: [[F64?]],
  from: Int,
  to: Int,
  tuning: Tuning,
  spacing: Spacing,
) -> Bool {
  (to - from) * spacing.hop >= spacing.shortest_activity
    and is_any_loud(recording, from, tuning)
    and every pause in from..to {
      any next in pause..to {
        (next - pause) * spacing.hop < spacing.gap and is_any_loud(recording, next, tuning)
      }
    }
}

spec fn is_any_loud(recording: [[F64?]], frame: Int, tuning: Tuning) -> Bool {
  any powers in recording { is_loud(powers, frame, tuning) }
}

// The frame is in a segment's activity, and the band is among that segment's.
pub spec fn is_kept(segments: [Segment], band: Int, frame: Int, hop: Int) -> Bool {
  any segment in segments {
    holds(segment.onset, segment.offset, frame, hop)
      and any entry in segment.bands { entry.band == band }
  }
}

// So activity never goes on once every band has been absorbed.
pub spec fn ends_above_floor(
  segment: Segment,
  recording: [[F64?]],
  tuning: Tuning,
  hop: Int,
) -> Bool {
  any powers in recording {
    any frame in 0..powers.size {
      (frame + 1) * hop == segment.offset and is_above_floor(powers, frame, tuning)
    }
  }
}

spec fn blames_only_rises(segment: Segment, recording: [[F64?]], tuning: Tuning, hop: Int) -> Bool {
  every entry in segment.bands {
    recording.get(entry.band) is some(powers) and any frame in 0..powers.size {
      holds(segment.onset, segment.offset, frame, hop) and is_above_floor(powers, frame, tuning)
    }
  }
}

pub proof fn follow_readings(
  segments: [Segment],
  frames: [Frame],
  lost: [Bool],
  bands: [Band],
  spacing: Spacing,
  tuning: Tuning,
) {
  require every band in bands {
    band.tuning() == tuning and band.powers().size == frames.size
  }

  require are_frames_of(frames, bands)
    and are_segments_of(segments, frames, lost, spacing, tuning.margin)

  claim are_true_to(segments, powers_of(bands), tuning, spacing)

  recording = powers_of(bands)
  verdicts = verdicts_on(frames, tuning.margin)
  prove every number, band in bands {
    every frame in 0..frames.size {
      if is_loud(band.powers(), frame, tuning) {
        verdicts[frame] == :strong and any item in frames[frame] { item.0 == number }
      }
    }
  } by {
    prove band.evidence_at(frame) is some(evidence) and evidence.excess >= tuning.margin
    prove any item in frames[frame] { item.0 == number and item.1.excess >= tuning.margin }
  }

  prove every frame in 0..frames.size {
    if is_any_loud(recording, frame, tuning) { verdicts[frame] == :strong }
  }

  prove every number, band in bands {
    every to in 0..=frames.size {
      every from in 0..to {
        every frame in from..to {
          if is_long_sound(recording, from, to, tuning, spacing)
              and is_loud(band.powers(), frame, tuning) {
            is_kept(segments, number, frame, spacing.hop)
          }
        }
      }
    }
  } by {
    long_enough_is_kept(spans_of(segments), verdicts, from, to, spacing)
    prove any span in spans_of(segments) { holds(span.onset, span.offset, frame, spacing.hop) }
  }

  prove every at, frame in frames {
    every item in frame {
      0 <= item.0 < bands.size and is_above_floor(recording[item.0], at, tuning)
    }
  }

  prove every at, segment in segments {
    ends_above_floor(segment, recording, tuning, spacing.hop)
  } by {
    prove spans_of(segments)[at].offset == segment.offset
    prove any last, frame in frames {
      (last + 1) * spacing.hop == segment.offset
        and frame.size > 0
        and is_above_floor(recording[frame[0].0], last, tuning)
    }
  }
}

// Frames that are all loud in one band have no pause, so they only need to last long enough.
pub proof fn unbroken_is_kept(
  segments: [Segment],
  recording: [[F64?]],
  band: Int,
  from: Int,
  to: Int,
  tuning: Tuning,
  spacing: Spacing,
) {
  require keep_all_that_is_loud(segments, recording, tuning, spacing)
  require 0 <= band < recording.size and 0 <= from < to <= recording[band].size
  require (to - from) * spacing.hop >= spacing.shortest_activity
  require every frame in from..to { is_loud(recording[band], frame, tuning) }

  claim every frame in from..to { is_kept(segments, band, frame, spacing.hop) }

  prove is_long_sound(recording, from, to, tuning, spacing)
}
