// Takes all of a stream's bands through its frames together.
import ./background { Tuning }
import ./band { Band, Frame }

// Gives each band its next reading.
pub fn add_frame(edit bands: List<Band>, powers: [F64]) {
  require powers.size == bands.size
  proved require every band in bands {
    band.waiting_count() == min(band.powers.size, band.tuning.smoothing - 1)
  }

  claim bands.size == old bands.size
  claim every at, band in bands { band.has_added(powers[at], (old bands)[at]) }

  for at in 0..bands.size { bands[at].add(powers[at]) }
}

// Judges the oldest frame that's waiting.
pub fn judge_oldest(edit bands: List<Band>) -> Frame {
  spec frame = if (old bands).first() is some(band) {
    band.powers.size - band.waiting_count()
  } else {
    0
  }

  proved require every band in bands {
    band.waiting_count() > 0
      and band.powers.size - band.waiting_count() == bands[0].powers.size - bands[0].waiting_count()
  }

  claim bands.size == old bands.size
  claim every at, band in bands { band.has_judged_one((old bands)[at]) }
  claim is_frame_of(result, old bands, frame)

  var standing_out = Frame()
  for at in 0..bands.size {
    invariant is_frame_of(standing_out, (old bands)[..at], frame)

    if bands[at].judge_oldest() is some(evidence) { standing_out.push((at, evidence)) }
  }

  standing_out
}

pub spec fn are_in_step(bands: [Band], tuning: Tuning, frames: Int, waiting: Int) -> Bool {
  every band in bands {
    band.tuning == tuning and band.powers.size == frames and band.waiting_count() == waiting
  }
}

// The frame has the evidence of each band that stood out, once, and nothing else.
pub spec fn is_frame_of(frame: Frame, bands: [Band], at: Int) -> Bool {
  (every later in 1..frame.size { frame[later - 1].0 < frame[later].0 })
    and (every item in frame {
      0 <= item.0 < bands.size and bands[item.0].evidence_at(at) == item.1
    })
    and every number, band in bands {
      band.evidence_at(at) is none or any item in frame { item.0 == number }
    }
}

pub spec fn are_frames_of(frames: [Frame], bands: [Band]) -> Bool {
  every at, frame in frames { is_frame_of(frame, bands, at) }
}
