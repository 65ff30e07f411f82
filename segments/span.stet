// What a Cutter is given, and what it makes.

// A strong frame can start a segment. A faint one can only keep a segment going, so that a sound
// which hovers around the threshold isn't chopped up.
pub type Verdict = quiet | faint | strong

// These are all counts of samples. The shortest pause is one sample, so that's the least gap.
pub data Spacing { hop: Int, gap: Int, lead_in: Int, tail: Int, shortest_activity: Int = 0 }
  where hop >= 1 and gap >= 1 and lead_in >= 0 and tail >= 0 and shortest_activity >= 0

// The activity is `onset..offset`, and `start..end` adds the lead-in and the tail.
pub data Span {
  start: Int,
  onset: Int,
  offset: Int,
  end: Int,
  lost_samples: Int = 0,
  is_onset_clipped: Bool = false,
  is_offset_clipped: Bool = false,
} where 0 <= start <= onset < offset <= end
