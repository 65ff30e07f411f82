// Why the promises on readings follow from how frames are judged and cut. There's no code here.
import ../noise/band { Band, Frame }
import ../noise/bands { are_frames_of, powers_of }
import ../noise/tuning { Tuning }
import ../promises/evidence { are_segments_of, verdicts_on }
import ../promises/positions { holds }
import ../promises/readings { are_true_to, ends_above_floor, is_any_loud, is_kept, is_long_sound }
import ../promises/rises { is_above_floor, is_loud }
import ../segments/segment { Segment, spans_of }
import ../segments/span { Spacing }
import ./cutting { long_enough_is_kept }

pub proof fn follow_readings(
  segments: [Segment],
  frames: [Frame],
  lost: [Bool],
  bands: [Band],
  spacing: Spacing,
  tuning: Tuning,
) {
  require every band in bands {
    band.tuning() == tuning and band.powers().size == frames.size
  }

  require are_frames_of(frames, bands)
    and are_segments_of(segments, frames, lost, spacing, tuning.margin)

  claim are_true_to(segments, powers_of(bands), tuning, spacing)

  recording = powers_of(bands)
  verdicts = verdicts_on(frames, tuning.margin)
  prove every number, band in bands {
    every frame in 0..frames.size {
      if is_loud(band.powers(), frame, tuning) {
        verdicts[frame] == :strong and any item in frames[frame] { item.0 == number }
      }
    }
  } by {
    prove band.evidence_at(frame) is some(evidence) and evidence.excess >= tuning.margin
    prove any item in frames[frame] { item.0 == number and item.1.excess >= tuning.margin }
  }

  prove every frame in 0..frames.size {
    if is_any_loud(recording, frame, tuning) { verdicts[frame] == :strong }
  }

  prove every number, band in bands {
    every to in 0..=frames.size {
      every from in 0..to {
        every frame in from..to {
          if is_long_sound(recording, from, to, tuning, spacing)
              and is_loud(band.powers(), frame, tuning) {
            is_kept(segments, number, frame, spacing.hop)
          }
        }
      }
    }
  } by {
    long_enough_is_kept(spans_of(segments), verdicts, from, to, spacing)
    prove any span in spans_of(segments) { holds(span.onset, span.offset, frame, spacing.hop) }
  }

  prove every at, frame in frames {
    every item in frame {
      0 <= item.0 < bands.size and is_above_floor(recording[item.0], at, tuning)
    }
  }

  prove every at, segment in segments {
    ends_above_floor(segment, recording, tuning, spacing.hop)
  } by {
    prove spans_of(segments)[at].offset == segment.offset
    prove any last, frame in frames {
      (last + 1) * spacing.hop == segment.offset
        and frame.size > 0
        and is_above_floor(recording[frame[0].0], last, tuning)
    }
  }
}
