// Takes all of a stream's bands through its frames together.
import ./band { Band, Frame }
import ./tuning { Tuning }

pub type Bands {
  pub readonly all: List<Band>,
  pub readonly tuning: Tuning,
  pub readonly pushed: Int = 0,   // This counts frames.
  pub readonly waiting: Int = 0,  // These have been pushed, but not yet judged.
} where 0 <= waiting <= pushed
  claim every band in @all {
    band.tuning() == @tuning and band.powers().size == @pushed and band.waiting_count() == @waiting
  }

pub fn Bands.new(count: Int, tuning: Tuning) -> Bands {
  require count >= 0

  Bands { all: List.filled(count, Band.new(tuning)), tuning }
}

// Gives each band its next reading.
pub fn Bands.add(edit self, powers: [F64], zero_is_lost: Bool) {
  require powers.size == @all.size and @waiting == min(@pushed, @tuning.smoothing - 1)
  require @pushed < Int.max_value()

  claim @all.size == old @all.size and @tuning == old @tuning
  claim @pushed == old @pushed + 1 and @waiting == old @waiting + 1
  claim every at, band in @all {
    band.has_added(unless_lost(powers[at], zero_is_lost), (old @all)[at])
  }

  for at in 0..@all.size { @all[at].add(unless_lost(powers[at], zero_is_lost)) }
  @pushed += 1
  @waiting += 1
}

fn unless_lost(power: F64, zero_is_lost: Bool) -> F64? {
  if zero_is_lost and power == 0.0 { none } else { power }
}

// Tells every band that these frames were lost. Any that there's no room for don't wait to be
// judged.
pub fn Bands.skip(edit self, count: Int) {
  require 1 <= count <= Int.max_value() - @pushed
  require @waiting == 0 or count < @tuning.smoothing - @waiting

  claim @all.size == old @all.size and @tuning == old @tuning
  claim @pushed == old @pushed + count
    and @waiting == min(old @waiting + count, @tuning.smoothing - 1)
  claim every at, band in @all { band.has_skipped(count, (old @all)[at]) }

  for at in 0..@all.size { @all[at].skip(count) }
  @pushed += count
  @waiting = min(@waiting + count, @tuning.smoothing - 1)
}

// Whether every band was lost in the oldest frame that's waiting.
pub fn Bands.is_oldest_lost(self) -> Bool {
  require @waiting > 0

  claim result == is_hole(powers_of(@all), @pushed - @waiting)

  @all.all(band => band.is_oldest_lost())
}

// Judges the oldest frame that's waiting.
pub fn Bands.judge_oldest(edit self) -> Frame {
  require @waiting > 0

  claim @all.size == old @all.size and @tuning == old @tuning
  claim @pushed == old @pushed and @waiting == old @waiting - 1
  claim every at, band in @all { band.has_judged_one((old @all)[at]) }
  claim is_frame_of(result, old @all, @pushed - old @waiting)

  var standing_out = Frame()
  for at in 0..@all.size {
    invariant is_frame_of(standing_out, (old @all)[..at], @pushed - @waiting)

    if @all[at].judge_oldest() is some(evidence) { standing_out.push((at, evidence)) }
  }

  @waiting -= 1
  standing_out
}

pub spec fn Bands.has_judged(self, count: Int, earlier: Bands) -> Bool {
  @tuning == earlier.tuning
    and @pushed == earlier.pushed
    and @waiting == earlier.waiting - count
    and identical(powers_of(@all), powers_of(earlier.all))
    and (every at, band in @all { identical(band.tracker, earlier.all[at].tracker) })
    and every at, band in @all {
      every frame in 0..@pushed {
        band.evidence_at(frame) == earlier.all[at].evidence_at(frame)
      }
    }
}

// The frame has the evidence of each band that stood out, once, and nothing else.
pub spec fn is_frame_of(frame: Frame, bands: [Band], at: Int) -> Bool {
  (every later in 1..frame.size { frame[later - 1].0 < frame[later].0 })
    and (every item in frame {
      0 <= item.0 < bands.size and bands[item.0].evidence_at(at) == item.1
    })
    and every number, band in bands {
      band.evidence_at(at) is none or any item in frame { item.0 == number }
    }
}

pub spec fn are_frames_of(frames: [Frame], bands: [Band]) -> Bool {
  every at, frame in frames { is_frame_of(frame, bands, at) }
}

pub spec fn powers_of(bands: [Band]) -> [[F64?]] { bands.map(band => band.powers()) }

// The recording has a list of readings for each band, with none for one that was lost.
pub spec fn is_hole(recording: [[F64?]], frame: Int) -> Bool {
  every powers in recording { 0 <= frame < powers.size and powers[frame] is none }
}
