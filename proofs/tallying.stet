// Why a tally has the peaks of its activity, and a segment keeps its bands. There's no code here.
import ../noise/band { Frame }
import ../noise/level { Rise }
import ../promises/positions { holds }
import ../promises/strengths { has_its_bands, is_peak }
import ../segments/segment { Segment }
import ../segments/tally { is_raised }

pub spec fn are_peaks(
  peaks: Map<Int, Rise>,
  onset: Int,
  offset: Int,
  frames: [Frame],
  hop: Int,
) -> Bool {
  (every band, peak in peaks { is_peak(band, peak, onset, offset, frames, hop) })
    and every at, frame in frames {
      if holds(onset, offset, at, hop) {
        every item in frame { peaks.has(item.0) }
      }
    }
}

pub proof fn peaks_follow(
  peaks: Map<Int, Rise>,
  earlier: Map<Int, Rise>,
  onset: Int,
  offset: Int,
  frames: [Frame],
  frame: Frame,
  hop: Int,
) {
  require are_peaks(earlier, onset, offset, frames, hop)
  require if holds(onset, offset, frames.size, hop) {
    is_raised(peaks, earlier, frame)
  } else {
    identical(peaks, earlier)
  }

  claim are_peaks(peaks, onset, offset, frames + [frame], hop)
}

pub proof fn still_has_its_bands(segment: Segment, frames: [Frame], more: [Frame], hop: Int) {
  require has_its_bands(segment, frames, hop) and hop >= 1 and segment.offset <= frames.size * hop

  claim has_its_bands(segment, frames + more, hop)
}
