// A span whose end isn't known yet. A Cutter has up to two: the open span, and the candidate.
import ../promises/positions { count_lost, holds, is_activity, is_intact, is_lost }
import ../proofs/lists { repeated }
import ./span { Spacing, Span, Verdict }

pub data Draft {
  start: Int,
  onset: Int,
  offset: Int,
  is_onset_clipped: Bool,
  lost_samples: Int = 0,

  // These are about the pause since the offset: where its first hole begins, and how much it has
  // lost.
  next_hole: Int? = none,
  lost_in_pause: Int = 0,
} where 0 <= start <= onset < offset and offset <= (next_hole else offset)

// The activity goes on to this offset, so the pause becomes part of it.
pub fn Draft.extended_to(self, offset: Int) -> Draft {
  require @offset <= offset
    and 0 <= @lost_samples <= offset
    and 0 <= @lost_in_pause <= offset - @lost_samples

  Draft {
    ..self,
    offset,
    lost_samples: @lost_samples + @lost_in_pause,
    next_hole: none,
    lost_in_pause: 0,
  }
}

// The pause goes on through a hole of the samples `from..to`.
pub fn Draft.with_hole(self, from: Int, to: Int) -> Draft {
  require @offset <= from <= to and 0 <= @lost_in_pause <= from

  Draft { ..self, next_hole: @next_hole else from, lost_in_pause: @lost_in_pause + (to - from) }
}

// Whether a sound that began at this position would be part of it.
pub fn Draft.is_within_gap(self, position: Int, spacing: Spacing) -> Bool {
  require @offset <= position

  position - @offset < spacing.gap
}

// The most samples that its tail can have.
fn Draft.tail(self, spacing: Spacing) -> Int {
  if @next_hole is some(hole) { min(spacing.tail, hole - @offset) } else { spacing.tail }
}

// Whether its gap and its tail have both passed.
pub fn Draft.is_over(self, position: Int, spacing: Spacing) -> Bool {
  require @offset <= position

  position - @offset >= max(spacing.gap, @tail(spacing))
}

// The span, with as much of its tail as comes before this position.
pub fn Draft.ending_by(self, position: Int, spacing: Spacing) -> Span {
  require @offset <= position

  Span {
    start: @start,
    onset: @onset,
    offset: @offset,
    end: @offset + min(@tail(spacing), position - @offset),
    lost_samples: @lost_samples,
    is_onset_clipped: @is_onset_clipped,
    is_offset_clipped: @next_hole == @offset,
  }
}

// The first of the spans, or else the one that's open after them, is this one or a longer version.
pub spec fn Draft.is_continued(self, spans: [Span], open: Draft?) -> Bool {
  if spans.first() is some(span) {
    span.start == @start and span.onset == @onset and span.offset >= @offset
  } else {
    open is some(now) and now.start == @start and now.onset == @onset and now.offset >= @offset
  }
}

// Of these frames, those in its activity that aren't quiet are just those in the earlier draft's.
pub spec fn Draft.grew_from(self, earlier: Draft?, verdicts: [Verdict], hop: Int) -> Bool {
  every frame, verdict in verdicts {
    if verdict != :quiet {
      has_frame(self, frame, hop) == has_frame(earlier, frame, hop)
    }
  }
}

// There is such a draft, and the frame is in its activity.
pub spec fn has_frame(draft: Draft?, frame: Int, hop: Int) -> Bool {
  draft is some(found) and holds(found.onset, found.offset, frame, hop)
}

pub spec fn Draft.is_true_to(self, lost: [Bool]) -> Bool {
  is_activity(@onset, @offset, @lost_samples, @is_onset_clipped, lost)
    and @lost_in_pause == count_lost(lost, @offset, lost.size)
    and is_intact(lost, @offset, @next_hole else lost.size)
    and if @next_hole is some(hole) { is_lost(lost, hole) } else { true }
}

// After more real samples it's still true, whether they're part of its pause or of its activity.
pub proof fn stays_true(draft: Draft?, lost: [Bool], samples: Int) {
  spec all = lost + repeated(false, samples)

  require samples >= 1 and if draft is some(found) { found.is_true_to(lost) } else { true }

  claim if draft is some(found) {
    found.is_true_to(all)
      and is_activity(
        found.onset,
        all.size,
        found.lost_samples + found.lost_in_pause,
        found.is_onset_clipped,
        all,
      )
  }
}
