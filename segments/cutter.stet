// Turns a verdict on each frame into spans of samples. It knows nothing of power or bands.

// A strong frame can start a segment. A faint one can only keep a segment going, so that a sound
// which hovers around the threshold isn't chopped up.
pub type Verdict = quiet | faint | strong

// These are all counts of samples. The shortest pause is one sample, so that's the least gap.
pub data Spacing { hop: Int, gap: Int, lead_in: Int, tail: Int }
  where hop >= 1 and gap >= 1 and lead_in >= 0 and tail >= 0

// The activity is `onset..offset`, and `start..end` adds the lead-in and the tail.
pub data Span { start: Int, onset: Int, offset: Int, end: Int }
  where 0 <= start <= onset < offset <= end

// A span whose end isn't known yet.
pub data Open { start: Int, onset: Int, offset: Int } where 0 <= start <= onset < offset

fn Open.ending_at(self, end: Int) -> Span {
  require @offset <= end

  Span { start: @start, onset: @onset, offset: @offset, end }
}

pub type Cutter {
  pub readonly spacing: Spacing,
  pub readonly position: Int = 0,  // The first sample of the next frame.
  pub readonly open: Open? = none,
  pub readonly last_end: Int = 0,  // The end of the last span that was returned.
  pub readonly spans: ProofOnly<List<Span>> = proof_only([]),  // All that have been returned.
  pub readonly verdicts: ProofOnly<List<Verdict>> = proof_only([]),  // All that it has been given.
} where 0 <= last_end <= position
  claim @position == @verdicts.size * @spacing.hop
  claim @last_end == end_before(@spans, @spans.size)
  claim are_apart(@spans, @spacing.gap) and are_padded(@spans, @spacing, @next_onset())
  claim every span in @spans {
    span.end <= @last_end and span.offset + @spacing.gap <= @next_onset()
  }

  claim if @open is some(open) {
    open.start == max(open.onset - @spacing.lead_in, @last_end)
      and open.offset <= @position
      and @position - open.offset < max(@spacing.gap, @spacing.tail)
  } else if @spans.last() is some(last) {
    last.end == last.offset + @spacing.tail
  }

  claim every span in @spans { fits(span.onset, span.offset, @verdicts, @spacing) }
  claim if @open is some(open) { fits(open.onset, open.offset, @verdicts, @spacing) }
  claim every frame, verdict in @verdicts {
    if verdict == :strong {
      (any span in @spans { holds(span.onset, span.offset, frame, @spacing.hop) })
        or @open is some(open) and holds(open.onset, open.offset, frame, @spacing.hop)
    }
  }

pub fn Cutter.new(spacing: Spacing) -> Cutter {
  claim result.spacing == spacing and result.position == 0
  claim result.open is none and result.spans == [] and result.verdicts == []

  Cutter { spacing }
}

// Takes the verdict on the next frame, and returns the span that this completes, if any. That span
// never has this frame in its activity.
pub fn Cutter.step(edit self, verdict: Verdict) -> Span? {
  require @position <= Int.max_value() - @spacing.hop

  claim @spacing == old @spacing and @position == old @position + @spacing.hop
  claim @verdicts == old @verdicts + [verdict]
  claim @spans == if result is some(span) { old @spans + [span] } else { old @spans }
  claim if old @open is some(was) {
    was.is_continued(if result is some(span) { [span] } else { [] }, @open)
  }

  claim @keep_from() >= (old self).keep_from()
  claim if result is some(span) { span.start >= (old self).keep_from() }

  from = @position
  to = from + @spacing.hop
  var open = @open, completed: Span? = none
  if @open is some(current) and from - current.offset < @spacing.gap and verdict != :quiet {
    open = Open { ..current, offset: to }
  } else if verdict == :strong {
    // If the tail and the next lead-in both want a sample, the tail gets it.
    completed = @unfinished()
    start = max(from - @spacing.lead_in, completed?.end else @last_end)
    open = Open { start, onset: from, offset: to }
  } else if @open is some(current) and to - current.offset >= max(@spacing.gap, @spacing.tail) {
    completed = current.ending_at(current.offset + @spacing.tail)
    open = none
  }

  self = Cutter {
    ..self,
    position: to,
    open,
    last_end: completed?.end else @last_end,
    spans: proof_only(if completed is some(span) { @spans + [span] } else { @spans }),
    verdicts: proof_only(@verdicts + [verdict]),
  }

  completed
}

// The open span as it would be if the stream ended here, with as much of its tail as has arrived.
pub fn Cutter.unfinished(self) -> Span? {
  spec all = if result is some(span) { @spans + [span] } else { @spans }

  claim are_apart(all, @spacing.gap) and are_padded(all, @spacing, @position)
  claim are_cut_from(all, @verdicts, @spacing)

  open = try @open
  open.ending_at(open.offset + min(@spacing.tail, @position - open.offset))
}

// No span that's still to be returned starts before this.
pub fn Cutter.keep_from(self) -> Int {
  @open?.start else max(@position - @spacing.lead_in, @last_end)
}

// Whether the latest frame is part of a span's activity.
pub fn Cutter.is_active(self) -> Bool { @open is some(open) and open.offset == @position }

// The first of the spans, or else the one that's open after them, is this one or a longer version.
pub spec fn Open.is_continued(self, spans: [Span], open: Open?) -> Bool {
  if spans.first() is some(span) {
    span.start == @start and span.onset == @onset and span.offset >= @offset
  } else {
    open is some(now) and now.start == @start and now.onset == @onset and now.offset >= @offset
  }
}

// No activity that's still to be returned begins before this.
pub spec fn Cutter.next_onset(self) -> Int { @open?.onset else @position }

// The spans are in order and don't overlap, and no two have a pause shorter than the gap between
// them.
pub spec fn are_apart(spans: [Span], gap: Int) -> Bool {
  every later in 0..spans.size {
    every earlier in 0..later {
      spans[earlier].end <= spans[later].start and spans[earlier].offset + gap <= spans[later].onset
    }
  }
}

// Each span has its whole lead-in and tail, unless a neighbor, sample 0 or the limit is in the way.
pub spec fn are_padded(spans: [Span], spacing: Spacing, limit: Int) -> Bool {
  every at, span in spans {
    span.start == max(span.onset - spacing.lead_in, end_before(spans, at))
      and span.end == min(span.offset + spacing.tail, spans.get(at + 1)?.onset else limit)
  }
}

pub spec fn end_before(spans: [Span], at: Int) -> Int { spans.get(at - 1)?.end else 0 }

// Every strong frame is in a span's activity, and each span's activity fits the verdicts.
pub spec fn are_cut_from(spans: [Span], verdicts: [Verdict], spacing: Spacing) -> Bool {
  (every span in spans { fits(span.onset, span.offset, verdicts, spacing) })
    and every frame, verdict in verdicts {
      if verdict == :strong {
        any span in spans { holds(span.onset, span.offset, frame, spacing.hop) }
      }
    }
}

pub spec fn holds(onset: Int, offset: Int, frame: Int, hop: Int) -> Bool {
  onset <= frame * hop and (frame + 1) * hop <= offset
}

// The activity begins with a strong frame, and ends with one that isn't quiet. All is quiet for the
// length of the gap after that, and never for that long before.
pub spec fn fits(onset: Int, offset: Int, verdicts: [Verdict], spacing: Spacing) -> Bool {
  (any frame, verdict in verdicts { frame * spacing.hop == onset and verdict == :strong })
    and (any frame, verdict in verdicts {
      (frame + 1) * spacing.hop == offset and verdict != :quiet
    })
    and (every frame, verdict in verdicts {
      if offset <= frame * spacing.hop < offset + spacing.gap { verdict == :quiet }
    })
    and has_no_long_pause(onset, offset, verdicts, spacing)
}

spec fn has_no_long_pause(onset: Int, offset: Int, verdicts: [Verdict], spacing: Spacing) -> Bool {
  every to in 0..=verdicts.size {
    every from in 0..to {
      if onset <= from * spacing.hop
          and to * spacing.hop <= offset
          and (to - from) * spacing.hop >= spacing.gap {
        any frame in from..to { verdicts[frame] != :quiet }
      }
    }
  }
}
