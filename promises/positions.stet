// The promises on where segments lie, given the verdict on each frame and whether each sample is in
// a hole. There's no code here.
import ../segments/span { Spacing, Span, Verdict }

// The spans are in order and don't overlap, and no two have a pause shorter than the gap between
// them.
pub spec fn are_apart(spans: [Span], gap: Int) -> Bool {
  every later in 0..spans.size {
    every earlier in 0..later {
      spans[earlier].end <= spans[later].start and spans[earlier].offset + gap <= spans[later].onset
    }
  }
}

// Each span has its whole lead-in and tail, unless a neighbor, a hole, sample 0 or the limit is in
// the way.
pub spec fn are_padded(spans: [Span], spacing: Spacing, limit: Int, lost: [Bool]) -> Bool {
  every at, span in spans {
    earliest = max(span.onset - spacing.lead_in, end_before(spans, at))
    latest = min(span.offset + spacing.tail, spans.get(at + 1)?.onset else limit)
    is_lead_in(span.start, span.onset, earliest, lost)
      and is_tail(span.offset, span.end, latest, lost)
  }
}

pub spec fn is_lead_in(start: Int, onset: Int, earliest: Int, lost: [Bool]) -> Bool {
  is_intact(lost, start, onset)
    and (start == earliest or start > earliest and is_lost(lost, start - 1))
}

spec fn is_tail(offset: Int, end: Int, latest: Int, lost: [Bool]) -> Bool {
  is_intact(lost, offset, end) and (end == latest or end < latest and is_lost(lost, end))
}

pub spec fn end_before(spans: [Span], at: Int) -> Int { spans.get(at - 1)?.end else 0 }

// Each span says how many of its samples are in holes, and whether its activity meets one.
pub spec fn are_marked(spans: [Span], lost: [Bool]) -> Bool {
  every span in spans {
    is_activity(span.onset, span.offset, span.lost_samples, span.is_onset_clipped, lost)
      and span.is_offset_clipped == is_lost(lost, span.offset)
  }
}

pub spec fn is_activity(
  onset: Int,
  offset: Int,
  lost_samples: Int,
  is_onset_clipped: Bool,
  lost: [Bool],
) -> Bool {
  offset <= lost.size
    and not is_lost(lost, onset)
    and not is_lost(lost, offset - 1)
    and lost_samples == count_lost(lost, onset, offset)
    and is_onset_clipped == is_lost(lost, onset - 1)
}

pub spec fn is_lost(lost: [Bool], sample: Int) -> Bool { 0 <= sample < lost.size and lost[sample] }

pub spec fn is_intact(lost: [Bool], from: Int, to: Int) -> Bool {
  every sample in from..to { not is_lost(lost, sample) }
}

pub spec fn count_lost(lost: [Bool], from: Int, to: Int) -> Int {
  claim 0 <= result <= max(to - from, 0)

  if 0 <= from <= to <= lost.size { lost[from..to].count(is_in_hole => is_in_hole) } else { 0 }
}

// Every strong frame is in a span's activity, unless what follows it ends too soon. Each span's
// activity fits the verdicts, and is long enough.
pub spec fn are_cut_from(spans: [Span], verdicts: [Verdict], spacing: Spacing) -> Bool {
  are_long_enough(spans, spacing)
    and (every span in spans { fits(span.onset, span.offset, verdicts, spacing) })
    and every frame, verdict in verdicts {
      if verdict == :strong {
        (any span in spans { holds(span.onset, span.offset, frame, spacing.hop) })
          or ends_too_soon(frame, verdicts, spacing)
      }
    }
}

pub spec fn are_long_enough(spans: [Span], spacing: Spacing) -> Bool {
  every span in spans { span.offset - span.onset >= spacing.shortest_activity }
}

// Activity that began with this frame would be too short, going by the verdicts so far. That's
// never so if the shortest activity is 0.
pub spec fn ends_too_soon(frame: Int, verdicts: [Verdict], spacing: Spacing) -> Bool {
  any last in frame..verdicts.size { is_short_run(frame, last, verdicts, spacing) }
}

// The frames `first..=last` are too short to keep, and nothing has followed them within the gap.
pub spec fn is_short_run(first: Int, last: Int, verdicts: [Verdict], spacing: Spacing) -> Bool {
  (last + 1 - first) * spacing.hop < spacing.shortest_activity
    and is_quiet_for_gap((last + 1) * spacing.hop, verdicts, spacing)
}

pub spec fn is_quiet_for_gap(offset: Int, verdicts: [Verdict], spacing: Spacing) -> Bool {
  every frame, verdict in verdicts {
    if offset <= frame * spacing.hop < offset + spacing.gap { verdict == :quiet }
  }
}

pub spec fn holds(onset: Int, offset: Int, frame: Int, hop: Int) -> Bool {
  onset <= frame * hop and (frame + 1) * hop <= offset
}

// The activity begins with a strong frame, and ends with one that isn't quiet. All is quiet for the
// length of the gap after that, and never for that long before.
pub spec fn fits(onset: Int, offset: Int, verdicts: [Verdict], spacing: Spacing) -> Bool {
  (any frame, verdict in verdicts { frame * spacing.hop == onset and verdict == :strong })
    and (any frame, verdict in verdicts {
      (frame + 1) * spacing.hop == offset and verdict != :quiet
    })
    and is_quiet_for_gap(offset, verdicts, spacing)
    and has_no_long_pause(onset, offset, verdicts, spacing)
}

spec fn has_no_long_pause(onset: Int, offset: Int, verdicts: [Verdict], spacing: Spacing) -> Bool {
  every to in 0..=verdicts.size {
    every from in 0..to {
      if onset <= from * spacing.hop
          and to * spacing.hop <= offset
          and (to - from) * spacing.hop >= spacing.gap {
        any frame in from..to { verdicts[frame] != :quiet }
      }
    }
  }
}
