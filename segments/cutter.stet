// Turns a verdict on each frame into spans of samples. It knows nothing of power or bands.

// A strong frame can start a segment. A faint one can only keep a segment going, so that a sound
// which hovers around the threshold isn't chopped up.
pub type Verdict = quiet | faint | strong

// These are all counts of samples. The shortest pause is one sample, so that's the least gap.
pub data Spacing { hop: Int, gap: Int, lead_in: Int, tail: Int }
  where hop >= 1 and gap >= 1 and lead_in >= 0 and tail >= 0

// The activity is `onset..offset`, and `start..end` adds the lead-in and the tail.
pub data Span { start: Int, onset: Int, offset: Int, end: Int }
  where 0 <= start <= onset < offset <= end

// A span whose end isn't known yet.
pub data Open { start: Int, onset: Int, offset: Int } where 0 <= start <= onset < offset

pub type Cutter {
  pub readonly spacing: Spacing,
  pub readonly position: Int = 0,  // The first sample of the next frame.
  pub readonly open: Open? = none,
  pub readonly last_end: Int = 0,  // The end of the last span that was returned.
} where 0 <= last_end <= position
  claim if @open is some(open) { @last_end <= open.start and open.offset <= @position }

pub fn Cutter.new(spacing: Spacing) -> Cutter { Cutter { spacing } }

// Takes the verdict on the next frame, and returns the span that this completes, if any. That span
// never has this frame in its activity.
pub fn Cutter.step(edit self, verdict: Verdict) -> Span? {
  from = @position
  to = from + @spacing.hop
  var completed: Span? = none

  if @open is some(open) and from - open.offset < @spacing.gap and verdict != :quiet {
    @position = to
    @open = Open { ..open, offset: to }
  } else if verdict == :strong {
    // If the tail and the next lead-in both want a sample, the tail gets it.
    completed = @close()
    @position = to
    @open = Open { start: max(from - @spacing.lead_in, @last_end), onset: from, offset: to }
  } else {
    @position = to
    if @open is some(open) and to - open.offset >= max(@spacing.gap, @spacing.tail) {
      completed = @close()
    }
  }

  completed
}

// Completes the open span, with as much of its tail as has arrived.
pub fn Cutter.close(edit self) -> Span? {
  Open { start, onset, offset } = try @open.take()
  end = offset + min(@spacing.tail, @position - offset)
  @last_end = end
  Span { start, onset, offset, end }
}

// Whether the latest frame is part of a span's activity.
pub fn Cutter.is_active(self) -> Bool { @open is some(open) and open.offset == @position }
