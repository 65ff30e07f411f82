// What it takes for a reading to count, in terms of its band's readings alone. A lost one is none.
import ../noise/average { averages_at }
import ../noise/background { widest_allowance_for }
import ../noise/floor { windows }
import ../noise/level { level_of }
import ../noise/tuning { Averaging, Tuning }
import ../noise/waking { is_waking, needs_no_help }

// A reading can count only if it, and an average that includes it, are more than the margin above
// one of the averages in the longest window.
pub spec fn is_above_floor(powers: [F64?], frame: Int, tuning: Tuning) -> Bool {
  if not 0 <= frame < powers.size { return false }
  averages = averages_at(powers[..frame + 1], tuning.averaging())
  any earlier in max(averages.size - windows * tuning.stagger, 0)..averages.size {
    least = averages[earlier] + tuning.margin + 1
    any around in frame..min(frame + tuning.smoothing, powers.size) {
      both_reach(least, powers[frame], powers[..around + 1], tuning.averaging())
    }
  }
}

// It's sure to count if they rise by enough to start a segment however rough the noise, above one
// of the averages in the shortest window.
pub spec fn is_loud(powers: [F64?], frame: Int, tuning: Tuning) -> Bool {
  rise = widest_allowance_for(tuning.smoothing) + 2 * tuning.margin
  count = (windows - 1) * tuning.stagger + 1
  tuning.margin >= 1 and rises_unaided(powers, frame, rise, count, tuning.averaging())
}

// The frame's reading, and an average that was completed within `smoothing` frames and so includes
// it, are both this far above one of the last `count` averages when it came in. If the band was
// waking then, that average needs no help from before the loss.
pub spec fn rises_unaided(
  powers: [F64?],
  frame: Int,
  rise: Int,
  count: Int,
  averaging: Averaging,
) -> Bool {
  if not 0 <= frame < powers.size { return false }
  averages = averages_at(powers[..frame + 1], averaging)
  any earlier in max(averages.size - count, 0)..averages.size {
    least = averages[earlier] + rise
    any around in frame..min(frame + averaging.smoothing, powers.size) {
      both_reach(least, powers[frame], powers[..around + 1], averaging)
        and (not is_waking(powers[..frame + 1], averaging)
          or needs_no_help(powers[..around + 1], least, averaging))
    }
  }
}

// The reading is real. It, and the average that the last of the powers completed, are this high.
spec fn both_reach(least: Int, reading: F64?, powers: [F64?], averaging: Averaging) -> Bool {
  reading is some(power)
    and level_of(power) >= least
    and averages_at(powers, averaging).last() is some(average)
    and average >= least
}
