// Why steady readings are absorbed in the caller's own time. There's no code here.
import ../noise/average { average_from, averages_at }
import ../noise/floor { windows }
import ../noise/losses { remembered }
import ../noise/tuning { Tuning }
import ../promises/readings { are_true_under }
import ../promises/rises { is_above_floor }
import ../promises/streams {
  count_real, ends_before_absorbed, is_steady_when_real, is_within_absorb_time,
}
import ../segments/segment { Segment }
import ../settings { Settings }
import ./lists { repeated }

pub proof fn steady_is_absorbed(
  segments: [Segment],
  recording: [[F64?]],
  frames: Int,
  chosen: Settings,
) {
  require are_true_under(segments, recording, chosen)

  claim every from in 0..frames {
    if (every powers in recording { is_steady_when_real(powers, from) }) {
      every segment in segments { ends_before_absorbed(segment, recording, from, chosen) }
    }
  }

  prove every tuning: Tuning {
    every from in 0..frames {
      every powers in recording {
        every frame in 0..powers.size {
          if chosen.is_tuned_by(tuning)
              and is_steady_when_real(powers, from)
              and is_above_floor(powers, frame, tuning) {
            is_within_absorb_time(powers, frame, from, chosen)
          }
        }
      }
    }
  } by {
    rises_in_time(powers, frame, from, chosen, tuning)
  }
}

// Once the longest window has only steady readings, its averages are all the same.
proof fn rises_in_time(powers: [F64?], frame: Int, from: Int, chosen: Settings, tuning: Tuning) {
  require chosen.is_tuned_by(tuning) and is_steady_when_real(powers, from)
  require is_above_floor(powers, frame, tuning)

  claim is_within_absorb_time(powers, frame, from, chosen)

  // With this many, every average that the frame is judged by would be the same, so none could
  // rise.
  count = count_real(powers[..frame + 1], from)
  if count >= tuning.smoothing - 1 + windows * tuning.stagger and powers[frame] is some(power) {
    level = average_from(repeated(power, tuning.smoothing), 0, tuning.smoothing)
    averages_are_steady(powers[..frame + 1], from, power, tuning)
    prove every around in frame..powers.size {
      if averages_at(powers[..around + 1], tuning.averaging()).last() is some(average) {
        average == level
      }
    } by {
      count_grows(powers[..around + 1], from, frame + 1)
      averages_are_steady(powers[..around + 1], from, power, tuning)
    }
  }
}

proof fn count_grows(powers: [F64?], from: Int, size: Int) {
  require 0 <= size <= powers.size

  claim count_real(powers[..size], from) <= count_real(powers, from)
}

proof fn averages_are_steady(powers: [F64?], from: Int, power: F64, tuning: Tuning) {
  require from >= 0
    and every at in from..powers.size { powers[at] is none or identical(powers[at], some(power)) }

  spec averages = averages_at(powers, tuning.averaging())
  spec count = count_real(powers, from) - tuning.smoothing + 1
  claim every at in max(averages.size - count, 0)..averages.size {
    averages[at] == average_from(repeated(power, tuning.smoothing), 0, tuning.smoothing)
  }

  steady_is_remembered(powers, from, power, tuning.hold)
}

proof fn steady_is_remembered(powers: [F64?], from: Int, power: F64, hold: Int) {
  require from >= 0
    and every at in from..powers.size { powers[at] is none or identical(powers[at], some(power)) }

  spec kept = remembered(powers, hold)
  claim every at in max(kept.size - count_real(powers, from), 0)..kept.size {
    identical(kept[at], power)
  }

  if powers.size > from {
    steady_is_remembered(powers[..powers.size - 1], from, power, hold)
  }
}
