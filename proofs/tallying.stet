// Why a tally has the peaks of its activity, and a segment keeps its bands. There's no code here.
import ../noise/band { Frame }
import ../noise/level { Rise }
import ../promises/evidence { has_its_bands, is_peak }
import ../promises/positions { holds }
import ../segments/draft { Draft, has_frame }
import ../segments/segment { Segment }
import ../segments/tally { Tally, is_raised }

// The tally has each band's peak in those of the frames that are in the draft's activity.
pub spec fn is_tally_of(tally: Tally, draft: Draft?, frames: [Frame], hop: Int) -> Bool {
  found = draft else return tally.peaks.is_empty()
  are_peaks(tally.peaks, found.onset, found.offset, frames, hop)
}

spec fn are_peaks(
  peaks: Map<Int, Rise>,
  onset: Int,
  offset: Int,
  frames: [Frame],
  hop: Int,
) -> Bool {
  (every band, peak in peaks { is_peak(band, peak, onset, offset, frames, hop) })
    and every at, frame in frames {
      if holds(onset, offset, at, hop) {
        every item in frame { peaks.has(item.0) }
      }
    }
}

pub proof fn tally_follows(
  tally: Tally,
  earlier: Tally,
  draft: Draft?,
  frames: [Frame],
  frame: Frame,
  hop: Int,
) {
  require is_tally_of(earlier, draft, frames, hop)
  require if has_frame(draft, frames.size, hop) {
    is_raised(tally.peaks, earlier.peaks, frame)
  } else {
    identical(tally.peaks, earlier.peaks)
  }

  claim is_tally_of(tally, draft, frames + [frame], hop)
}

pub proof fn still_have_their_bands(segments: [Segment], frames: [Frame], more: [Frame], hop: Int) {
  require hop >= 1 and every segment in segments {
    has_its_bands(segment, frames, hop) and segment.offset <= frames.size * hop
  }

  claim every segment in segments { has_its_bands(segment, frames + more, hop) }
}
