// Why 21.3 dB is enough to be kept with the default margin. There's no code here.
import ../noise/tuning { Averaging, Tuning }
import ../promises/readings { are_true_under, is_kept, is_long_sound, keep_all_that_is_loud }
import ../promises/rises { is_loud }
import ../promises/streams { is_far_above, is_long_and_far_above, is_recent }
import ../segments/segment { Segment }
import ../segments/span { Spacing }
import ../settings { Settings }

pub proof fn far_above_is_kept(segments: [Segment], recording: [[F64?]], chosen: Settings) {
  require are_true_under(segments, recording, chosen)

  claim if chosen.smoothing >= 8 and chosen.margin_db == 2.0 {
    every band, powers in recording {
      every to in 0..=powers.size {
        every from in 0..to {
          if is_long_and_far_above(powers, from, to, chosen) {
            every frame in from..to { is_kept(segments, band, frame, chosen.hop) }
          }
        }
      }
    }
  }

  // The widest allowance is at most 17.3 dB, and the margin counts twice.
  prove every tuning: Tuning {
    every powers in recording {
      every frame in 0..powers.size {
        if chosen.is_tuned_by(tuning)
            and chosen.smoothing >= 8
            and chosen.margin_db == 2.0
            and is_far_above(powers, frame, chosen) {
          is_loud(powers, frame, tuning)
        }
      }
    }
  } by {
    is_loud_by_default(powers, frame, chosen, tuning)
  }

  prove every tuning: Tuning {
    every spacing: Spacing {
      every band, powers in recording {
        every to in 0..=powers.size {
          every from in 0..to {
            if chosen.is_tuned_by(tuning)
                and chosen.is_met_by(spacing)
                and chosen.smoothing >= 8
                and chosen.margin_db == 2.0
                and keep_all_that_is_loud(segments, recording, tuning, spacing)
                and is_long_and_far_above(powers, from, to, chosen) {
              every frame in from..to { is_kept(segments, band, frame, chosen.hop) }
            }
          }
        }
      }
    }
  } by {
    unbroken_is_kept(segments, recording, band, from, to, tuning, spacing)
  }
}

proof fn is_loud_by_default(powers: [F64?], frame: Int, chosen: Settings, tuning: Tuning) {
  require chosen.is_tuned_by(tuning) and chosen.smoothing >= 8 and chosen.margin_db == 2.0
  require is_far_above(powers, frame, chosen)

  claim is_loud(powers, frame, tuning)

  prove tuning.margin == 200
  prove chosen.hop >= 1
  prove every count: Int {
    if is_recent(count, chosen) { count <= 7 * tuning.stagger + 1 }
  }

  prove every averaging: Averaging {
    if chosen.is_averaged_by(averaging) { averaging == tuning.averaging() }
  }
}

// Frames that are all loud in one band have no pause, so they only need to last long enough.
proof fn unbroken_is_kept(
  segments: [Segment],
  recording: [[F64?]],
  band: Int,
  from: Int,
  to: Int,
  tuning: Tuning,
  spacing: Spacing,
) {
  require keep_all_that_is_loud(segments, recording, tuning, spacing)
  require 0 <= band < recording.size and 0 <= from < to <= recording[band].size
  require (to - from) * spacing.hop >= spacing.shortest_activity
  require every frame in from..to { is_loud(recording[band], frame, tuning) }

  claim every frame in from..to { is_kept(segments, band, frame, spacing.hop) }

  prove is_long_sound(recording, from, to, tuning, spacing)
}
