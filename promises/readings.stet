// The promises on which readings are kept, and which can be. There's no code here.
import ../noise/tuning { Tuning }
import ../segments/segment { Segment }
import ../segments/span { Spacing }
import ../settings { Settings }
import ./positions { holds }
import ./rises { is_above_floor, is_loud }

// The recording has a list of readings for each band, with none for one that was lost.
pub spec fn are_true_to(
  segments: [Segment],
  recording: [[F64?]],
  tuning: Tuning,
  spacing: Spacing,
) -> Bool {
  keep_all_that_is_loud(segments, recording, tuning, spacing) and every segment in segments {
    ends_above_floor(segment, recording, tuning, spacing.hop)
      and blames_only_rises(segment, recording, tuning, spacing.hop)
  }
}

// The same, with the tuning and the spacing that these settings ask for.
pub spec fn are_true_under(segments: [Segment], recording: [[F64?]], chosen: Settings) -> Bool {
  any tuning: Tuning {
    any spacing: Spacing {
      chosen.is_tuned_by(tuning)
        and chosen.is_met_by(spacing)
        and are_true_to(segments, recording, tuning, spacing)
    }
  }
}

// A frame that's loud is kept if it's part of a sound that's long enough. With a shortest activity
// of one frame or less, it's such a sound by itself.
pub spec fn keep_all_that_is_loud(
  segments: [Segment],
  recording: [[F64?]],
  tuning: Tuning,
  spacing: Spacing,
) -> Bool {
  every band, powers in recording {
    every to in 0..=powers.size {
      every from in 0..to {
        every frame in from..to {
          if is_long_sound(recording, from, to, tuning, spacing)
              and is_loud(powers, frame, tuning) {
            is_kept(segments, band, frame, spacing.hop)
          }
        }
      }
    }
  }
}

// The frames `from..to` last long enough, and begin and end with one that's loud in some band. No
// pause between such frames reaches the gap.
pub spec fn is_long_sound(
  recording: [[F64?]],
  from: Int,
  to: Int,
  tuning: Tuning,
  spacing: Spacing,
) -> Bool {
  (to - from) * spacing.hop >= spacing.shortest_activity
    and is_any_loud(recording, from, tuning)
    and every pause in from..to {
      any next in pause..to {
        (next - pause) * spacing.hop < spacing.gap and is_any_loud(recording, next, tuning)
      }
    }
}

pub spec fn is_any_loud(recording: [[F64?]], frame: Int, tuning: Tuning) -> Bool {
  any powers in recording { is_loud(powers, frame, tuning) }
}

// The frame is in a segment's activity, and the band is among that segment's.
pub spec fn is_kept(segments: [Segment], band: Int, frame: Int, hop: Int) -> Bool {
  any segment in segments {
    holds(segment.onset, segment.offset, frame, hop)
      and any entry in segment.bands { entry.band == band }
  }
}

// So activity never goes on once every band has been absorbed.
pub spec fn ends_above_floor(
  segment: Segment,
  recording: [[F64?]],
  tuning: Tuning,
  hop: Int,
) -> Bool {
  any powers in recording {
    any frame in 0..powers.size {
      (frame + 1) * hop == segment.offset and is_above_floor(powers, frame, tuning)
    }
  }
}

spec fn blames_only_rises(segment: Segment, recording: [[F64?]], tuning: Tuning, hop: Int) -> Bool {
  every entry in segment.bands {
    recording.get(entry.band) is some(powers) and any frame in 0..powers.size {
      holds(segment.onset, segment.offset, frame, hop) and is_above_floor(powers, frame, tuning)
    }
  }
}
