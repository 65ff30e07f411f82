// Takes all of a stream's bands through its frames together.
import ./background { Tuning }
import ./band { Band, Frame }

// Gives each band its next reading.
pub fn add_frame(edit bands: List<Band>, powers: [F64]) {
  require powers.size == bands.size
  proved require every band in bands {
    band.waiting_count() == min(band.powers.size, band.tuning.smoothing - 1)
  }

  claim bands.size == old bands.size
  claim every at, band in bands { band.has_added(powers[at], (old bands)[at]) }

  for at in 0..bands.size { bands[at].add(powers[at]) }
}

// Judges the oldest frame that's waiting.
pub fn judge_oldest(edit bands: List<Band>) -> Frame {
  proved require every band in bands { band.waiting_count() > 0 }

  claim bands.size == old bands.size
  claim every at, band in bands { band.has_judged_one((old bands)[at]) }

  var standing_out = Frame()
  for at in 0..bands.size {
    if bands[at].judge_oldest() is some(evidence) { standing_out.push((at, evidence)) }
  }

  standing_out
}

pub spec fn are_in_step(bands: [Band], tuning: Tuning, frames: Int, waiting: Int) -> Bool {
  every band in bands {
    band.tuning == tuning and band.powers.size == frames and band.waiting_count() == waiting
  }
}
