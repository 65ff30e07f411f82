// Takes all of a stream's bands through its frames together.
import ./background { Tuning }
import ./band { Band, Frame }

pub type Bands {
  pub readonly all: List<Band>,
  pub readonly tuning: Tuning,
  pub readonly pushed: Size = 0,   // This counts frames.
  pub readonly waiting: Size = 0,  // These have been pushed, but not yet judged.
}
  claim @waiting <= @pushed
  claim every band in @all {
    band.tuning() == @tuning and band.powers().size == @pushed and band.waiting_count() == @waiting
  }

pub fn Bands.new(count: Int, tuning: Tuning) -> Bands {
  require count >= 0

  Bands { all: List.filled(count, Band.new(tuning)), tuning }
}

// Gives each band its next reading.
pub fn Bands.add(edit self, powers: [F64], zero_is_lost: Bool) {
  require powers.size == @all.size and @waiting == min(@pushed, @tuning.smoothing - 1)

  claim @all.size == old @all.size and @tuning == old @tuning
  claim @pushed == old @pushed + 1 and @waiting == old @waiting + 1
  claim every at, band in @all {
    band.has_added(unless_lost(powers[at], zero_is_lost), (old @all)[at])
  }

  for at in 0..@all.size { @all[at].add(unless_lost(powers[at], zero_is_lost)) }
  @pushed += 1
  @waiting += 1
}

fn unless_lost(power: F64, zero_is_lost: Bool) -> F64? {
  if zero_is_lost and power == 0.0 { none } else { power }
}

// Judges the oldest frame that's waiting.
pub fn Bands.judge_oldest(edit self) -> Frame {
  require @waiting > 0

  claim @all.size == old @all.size and @tuning == old @tuning
  claim @pushed == old @pushed and @waiting == old @waiting - 1
  claim every at, band in @all { band.has_judged_one((old @all)[at]) }
  claim is_frame_of(result, old @all, @pushed - old @waiting)

  var standing_out = Frame()
  for at in 0..@all.size {
    invariant is_frame_of(standing_out, (old @all)[..at], @pushed - @waiting)

    if @all[at].judge_oldest() is some(evidence) { standing_out.push((at, evidence)) }
  }

  @waiting -= 1
  standing_out
}

// The frame has the evidence of each band that stood out, once, and nothing else.
pub spec fn is_frame_of(frame: Frame, bands: [Band], at: Int) -> Bool {
  (every later in 1..frame.size { frame[later - 1].0 < frame[later].0 })
    and (every item in frame {
      0 <= item.0 < bands.size and bands[item.0].evidence_at(at) == item.1
    })
    and every number, band in bands {
      band.evidence_at(at) is none or any item in frame { item.0 == number }
    }
}

pub spec fn are_frames_of(frames: [Frame], bands: [Band]) -> Bool {
  every at, frame in frames { is_frame_of(frame, bands, at) }
}
