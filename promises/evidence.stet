// The promises on segments and their bands, given the evidence in each frame. There's no code here.
import ../noise/band { Frame }
import ../noise/level { Rise, decibels }
import ../segments/segment { Segment, spans_of }
import ../segments/span { Spacing, Verdict }
import ../segments/tally { BandStrength }
import ./positions { are_apart, are_cut_from, are_marked, are_padded, holds }

// These are the segments of a whole stream.
pub spec fn are_segments_of(
  segments: [Segment],
  frames: [Frame],
  lost: [Bool],
  spacing: Spacing,
  margin: Int,
) -> Bool {
  are_apart(spans_of(segments), spacing.gap)
    and are_padded(spans_of(segments), spacing, frames.size * spacing.hop, lost)
    and are_marked(spans_of(segments), lost)
    and are_cut_from(spans_of(segments), verdicts_on(frames, margin), spacing)
    and every segment in segments { has_its_bands(segment, frames, spacing.hop) }
}

pub spec fn verdicts_on(frames: [Frame], margin: Int) -> [Verdict] {
  frames.map(frame => verdict_on(frame, margin))
}

// A margin's worth of evidence can start a segment, and any at all keeps one going.
pub spec fn verdict_on(frame: Frame, margin: Int) -> Verdict {
  if frame.size == 0 { return :quiet }
  if frame.sum(((_, evidence)) => evidence.excess) >= margin { :strong } else { :faint }
}

// The segment lists just the bands that stood out during its activity, each with its greatest
// strength there.
pub spec fn has_its_bands(segment: Segment, frames: [Frame], hop: Int) -> Bool {
  is_strongest_first(segment.bands)
    and (every entry in segment.bands {
      any peak: Rise {
        entry.strength_db == decibels(peak)
          and is_peak(entry.band, peak, segment.onset, segment.offset, frames, hop)
      }
    })
    and every at, frame in frames {
      if holds(segment.onset, segment.offset, at, hop) {
        every item in frame {
          any entry in segment.bands { entry.band == item.0 }
        }
      }
    }
}

pub spec fn is_peak(
  band: Int,
  peak: Int,
  onset: Int,
  offset: Int,
  frames: [Frame],
  hop: Int,
) -> Bool {
  (any at, frame in frames {
    holds(onset, offset, at, hop)
      and any item in frame { item.0 == band and item.1.strength == peak }
  })
    and every at, frame in frames {
      if holds(onset, offset, at, hop) {
        every item in frame { item.0 != band or item.1.strength <= peak }
      }
    }
}

pub spec fn is_strongest_first(bands: [BandStrength]) -> Bool {
  every later in 0..bands.size {
    every earlier in 0..later {
      (a, b) = (bands[earlier], bands[later])
      a.band != b.band
        and (a.strength_db > b.strength_db or a.strength_db == b.strength_db and a.band < b.band)
    }
  }
}
