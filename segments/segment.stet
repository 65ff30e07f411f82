// What a caller gets: a span, with the bands that stood out in it.
import ./span { Span }
import ./tally { BandStrength }

// Positions count samples from the start of the stream. The samples to keep are `start..end`, and
// `onset..offset` is the activity without its lead-in and tail. Neither range includes its end.
pub data Segment {
  start: Int,
  onset: Int,
  offset: Int,
  end: Int,
  strength_db: F64,           // That of the strongest band.
  bands: List<BandStrength>,  // Those that stood out during the activity, strongest first.

  // How many of its samples are in holes, where every band was lost. They're all inside the
  // activity.
  lost_samples: Int = 0,

  // Whether the onset comes directly after a hole, and the offset directly before one. If so, the
  // sound may have been longer.
  is_onset_clipped: Bool = false,
  is_offset_clipped: Bool = false,
}
  where 0 <= start <= onset < offset <= end
    and bands.size >= 1
    and strength_db == bands[0].strength_db

pub fn segment_of(span: Span, take bands: List<BandStrength>) -> Segment {
  require bands.size >= 1 and bands[0].strength_db.is_finite()

  Span { start, onset, offset, end, lost_samples, is_onset_clipped, is_offset_clipped } = span
  Segment {
    start,
    onset,
    offset,
    end,
    strength_db: bands[0].strength_db,
    bands,
    lost_samples,
    is_onset_clipped,
    is_offset_clipped,
  }
}

pub spec fn spans_of(segments: [Segment]) -> [Span] { segments.map(segment => span_of(segment)) }

pub spec fn span_of(segment: Segment) -> Span {
  Span {
    start: segment.start,
    onset: segment.onset,
    offset: segment.offset,
    end: segment.end,
    lost_samples: segment.lost_samples,
    is_onset_clipped: segment.is_onset_clipped,
    is_offset_clipped: segment.is_offset_clipped,
  }
}

pub spec fn as_list(found: Segment?) -> [Segment] {
  if found is some(segment) { [segment] } else { [] }
}
