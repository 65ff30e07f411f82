// Turns a verdict on each frame into spans of samples. It knows nothing of power or bands.
//
// A hole is a run of frames that were lost. It counts as quiet, and no lead-in or tail goes into
// it.
//
// Activity begins as a candidate, and becomes the open span once it's long enough. If its gap
// passes first it's left out, and the spans around it are padded as if it had been quiet.

// A strong frame can start a segment. A faint one can only keep a segment going, so that a sound
// which hovers around the threshold isn't chopped up.
pub type Verdict = quiet | faint | strong

// These are all counts of samples. The shortest pause is one sample, so that's the least gap.
pub data Spacing { hop: Int, gap: Int, lead_in: Int, tail: Int, shortest_activity: Int = 0 }
  where hop >= 1 and gap >= 1 and lead_in >= 0 and tail >= 0 and shortest_activity >= 0

// The activity is `onset..offset`, and `start..end` adds the lead-in and the tail.
pub data Span {
  start: Int,
  onset: Int,
  offset: Int,
  end: Int,
  lost_samples: Int = 0,
  is_onset_clipped: Bool = false,
  is_offset_clipped: Bool = false,
} where 0 <= start <= onset < offset <= end

// A span whose end isn't known yet.
pub data Open {
  start: Int,
  onset: Int,
  offset: Int,
  is_onset_clipped: Bool,
  lost_samples: Int = 0,

  // These are about the pause since the offset: where its first hole begins, and how much it has
  // lost.
  next_hole: Int? = none,
  lost_in_pause: Int = 0,
} where 0 <= start <= onset < offset and offset <= (next_hole else offset)

// The activity goes on to this offset, so the pause becomes part of it.
fn Open.extended_to(self, offset: Int) -> Open {
  require @offset <= offset
    and 0 <= @lost_samples <= offset
    and 0 <= @lost_in_pause <= offset - @lost_samples

  Open {
    ..self,
    offset,
    lost_samples: @lost_samples + @lost_in_pause,
    next_hole: none,
    lost_in_pause: 0,
  }
}

// The pause goes on through a hole of the samples `from..to`.
fn Open.with_hole(self, from: Int, to: Int) -> Open {
  require @offset <= from <= to and 0 <= @lost_in_pause <= from

  Open { ..self, next_hole: @next_hole else from, lost_in_pause: @lost_in_pause + (to - from) }
}

// Whether a sound that began at this position would be part of it.
fn Open.is_within_gap(self, position: Int, spacing: Spacing) -> Bool {
  require @offset <= position

  position - @offset < spacing.gap
}

// The most samples that its tail can have.
fn Open.tail(self, spacing: Spacing) -> Int {
  if @next_hole is some(hole) { min(spacing.tail, hole - @offset) } else { spacing.tail }
}

// Whether its gap and its tail have both passed.
fn Open.is_over(self, position: Int, spacing: Spacing) -> Bool {
  require @offset <= position

  position - @offset >= max(spacing.gap, @tail(spacing))
}

// The span, with as much of its tail as comes before this position.
fn Open.ending_by(self, position: Int, spacing: Spacing) -> Span {
  require @offset <= position

  Span {
    start: @start,
    onset: @onset,
    offset: @offset,
    end: @offset + min(@tail(spacing), position - @offset),
    lost_samples: @lost_samples,
    is_onset_clipped: @is_onset_clipped,
    is_offset_clipped: @next_hole == @offset,
  }
}

pub type Cutter {
  pub readonly spacing: Spacing,
  pub readonly position: Int = 0,  // The first sample of the next frame.
  pub readonly open: Open? = none,

  // Activity that's too short so far. If it began in the open span's tail, that span has to wait,
  // since its tail stops there only if the candidate is kept.
  pub readonly candidate: Open? = none,

  pub readonly last_end: Int = 0,  // The end of the last span that was returned.
  hole_end: Int? = none,  // The end of the last hole.
  pub readonly spans: ProofOnly<List<Span>> = proof_only([]),  // All that have been returned.
  pub readonly verdicts: ProofOnly<List<Verdict>> = proof_only([]),  // All that it has been given.
  pub readonly lost: ProofOnly<List<Bool>> = proof_only([]),  // Whether each sample is in a hole.
} where 0 <= last_end <= position
  claim @lost.size == @position and is_intact(@lost, @hole_end else 0, @position)
  claim if @hole_end is some(end) { is_lost(@lost, end - 1) }
  claim @position == @verdicts.size * @spacing.hop
  claim @last_end == end_before(@spans, @spans.size)
  claim are_apart(@spans, @spacing.gap) and are_padded(@spans, @spacing, @next_onset(), @lost)
  claim are_marked(@spans, @lost)
  claim every span in @spans {
    span.end <= @last_end and span.offset + @spacing.gap <= @next_onset()
  }

  claim if @open is some(open) {
    is_lead_in(open.start, open.onset, max(open.onset - @spacing.lead_in, @last_end), @lost)
      and open.offset <= @position
      and open.is_true_to(@lost)
      and open.offset - open.onset >= @spacing.shortest_activity
      and if @candidate is some(next) {
        open.offset + @spacing.gap <= next.onset and not open.is_over(next.onset, @spacing)
      } else {
        not open.is_over(@position, @spacing)
      }
  } else if @spans.last() is some(last) {
    last.end == last.offset + @spacing.tail or is_lost(@lost, last.end)
  }

  claim if @candidate is some(next) {
    earliest = if @open is none {
      max(next.onset - @spacing.lead_in, @last_end)
    } else {
      next.onset
    }

    is_lead_in(next.start, next.onset, earliest, @lost)
      and next.offset <= @position < next.offset + @spacing.gap
      and next.is_true_to(@lost)
      and next.offset - next.onset < @spacing.shortest_activity
  }

  claim are_long_enough(@spans, @spacing)
  claim every span in @spans { fits(span.onset, span.offset, @verdicts, @spacing) }
  claim if @open is some(open) { fits(open.onset, open.offset, @verdicts, @spacing) }
  claim if @candidate is some(next) { fits(next.onset, next.offset, @verdicts, @spacing) }
  claim every frame, verdict in @verdicts {
    if verdict == :strong {
      (any span in @spans { holds(span.onset, span.offset, frame, @spacing.hop) })
        or @open is some(open) and holds(open.onset, open.offset, frame, @spacing.hop)
        or @candidate is some(next) and holds(next.onset, next.offset, frame, @spacing.hop)
        or was_left_out(frame, @verdicts, @spacing)
    }
  }

pub fn Cutter.new(spacing: Spacing) -> Cutter {
  claim result.spacing == spacing and result.position == 0
  claim result.open is none and result.candidate is none
  claim result.spans == [] and result.verdicts == [] and result.lost == []

  Cutter { spacing }
}

// Takes the verdict on the next frame, and returns the span that this completes, if any. That span
// never has this frame in its activity.
pub fn Cutter.step(edit self, verdict: Verdict) -> Span? {
  require @position <= Int.max_value() - @spacing.hop

  claim @spacing == old @spacing and @position == old @position + @spacing.hop
  claim @verdicts == old @verdicts + [verdict]
    and @lost == old @lost + repeated(false, @spacing.hop)
  claim @spans == if result is some(span) { old @spans + [span] } else { old @spans }
  claim if old @open is some(was) {
    was.is_continued(if result is some(span) { [span] } else { [] }, @open)
  }

  claim @keep_from() >= (old self).keep_from()
  claim if result is some(span) { span.start >= (old self).keep_from() }

  prove every span in @spans {
    fits(span.onset, span.offset, @verdicts + [verdict], @spacing)
  } by {
    still_fits(span.onset, span.offset, @verdicts, [verdict], @spacing)
  }

  proof stays_true(@open, @lost, @spacing.hop)
  proof stays_true(@candidate, @lost, @spacing.hop)

  from = @position
  to = from + @spacing.hop
  var open = @open, candidate = @candidate, completed: Span? = none
  if @open is some(current) and current.is_within_gap(from, @spacing) and verdict != :quiet {
    open = current.extended_to(to)
  } else if @candidate is some(current) and verdict != :quiet {
    candidate = current.extended_to(to)
  } else if verdict == :strong {
    // If the tail and the next lead-in both want a sample, the tail gets it.
    start = @next_start(@unfinished()?.end else @last_end)
    candidate = Open { start, onset: from, offset: to, is_onset_clipped: @hole_end == from }
  } else if @candidate is some(current) and not current.is_within_gap(to, @spacing) {
    candidate = none
  }

  if candidate is some(next) and next.offset - next.onset >= @spacing.shortest_activity {
    completed = open?.ending_by(next.onset, @spacing)
    open = next
    candidate = none
  } else if candidate is none and open is some(current) and current.is_over(to, @spacing) {
    completed = current.ending_by(to, @spacing)
    open = none
  }

  self = Cutter {
    ..self,
    position: to,
    open,
    candidate,
    last_end: completed?.end else @last_end,
    spans: proof_only(if completed is some(span) { @spans + [span] } else { @spans }),
    verdicts: proof_only(@verdicts + [verdict]),
    lost: proof_only(@lost + repeated(false, @spacing.hop)),
  }

  completed
}

// Passes over frames that were lost, and returns the span that this completes, if any.
pub fn Cutter.skip(edit self, frames: Int) -> Span? {
  require frames >= 1 and @has_room_for(frames)

  claim @spacing == old @spacing and @position == old @position + frames * @spacing.hop
  claim @verdicts == old @verdicts + repeated(Verdict.quiet, frames)
  claim @lost == old @lost + repeated(true, frames * @spacing.hop)
  claim @spans == if result is some(span) { old @spans + [span] } else { old @spans }
  claim if old @open is some(was) {
    was.is_continued(if result is some(span) { [span] } else { [] }, @open)
  }

  claim @keep_from() >= (old self).keep_from()
  claim if result is some(span) { span.start >= (old self).keep_from() }

  spec pause = repeated(Verdict.quiet, frames)
  prove every span in @spans { fits(span.onset, span.offset, @verdicts + pause, @spacing) } by {
    still_fits(span.onset, span.offset, @verdicts, pause, @spacing)
  }

  samples = frames * @spacing.hop
  to = @position + samples
  var open = @open?.with_hole(@position, to), candidate: Open? = none, completed: Span? = none
  if @candidate is some(current) and current.is_within_gap(to, @spacing) {
    candidate = current.with_hole(@position, to)
  } else if open is some(current) and current.is_over(to, @spacing) {
    completed = current.ending_by(to, @spacing)
    open = none
  }

  self = Cutter {
    ..self,
    position: to,
    open,
    candidate,
    last_end: completed?.end else @last_end,
    hole_end: to,
    spans: proof_only(if completed is some(span) { @spans + [span] } else { @spans }),
    verdicts: proof_only(@verdicts + repeated(Verdict.quiet, frames)),
    lost: proof_only(@lost + repeated(true, samples)),
  }

  completed
}

// The open span as it would be if the stream ended here, with as much of its tail as has arrived. A
// candidate would be left out.
pub fn Cutter.unfinished(self) -> Span? {
  spec all = if result is some(span) { @spans + [span] } else { @spans }

  claim are_apart(all, @spacing.gap) and are_padded(all, @spacing, @position, @lost)
  claim are_marked(all, @lost)
  claim are_cut_from(all, @verdicts, @spacing)

  open = try @open
  open.ending_by(@position, @spacing)
}

// No span that's still to be returned starts before this.
pub fn Cutter.keep_from(self) -> Int {
  @open?.start else @candidate?.start else @next_start(@last_end)
}

// Where a span would start if its activity began with the next frame.
fn Cutter.next_start(self, last_end: Int) -> Int {
  max(@position - @spacing.lead_in, max(last_end, @hole_end else 0))
}

// Whether an Int could count the samples, with this many more frames.
pub fn Cutter.has_room_for(self, frames: Int) -> Bool {
  i128(@position) + i128(frames) * @spacing.hop <= Int.max_value()
}

// Whether the latest frame is part of a span's activity.
pub fn Cutter.is_active(self) -> Bool { @open is some(open) and open.offset == @position }

// Whether it's part of the candidate's.
pub fn Cutter.is_candidate_active(self) -> Bool { @candidate?.offset == @position }

// The first of the spans, or else the one that's open after them, is this one or a longer version.
pub spec fn Open.is_continued(self, spans: [Span], open: Open?) -> Bool {
  if spans.first() is some(span) {
    span.start == @start and span.onset == @onset and span.offset >= @offset
  } else {
    open is some(now) and now.start == @start and now.onset == @onset and now.offset >= @offset
  }
}

// No activity that's still to be returned begins before this.
pub spec fn Cutter.next_onset(self) -> Int { @open?.onset else @candidate?.onset else @position }

// The spans are in order and don't overlap, and no two have a pause shorter than the gap between
// them.
pub spec fn are_apart(spans: [Span], gap: Int) -> Bool {
  every later in 0..spans.size {
    every earlier in 0..later {
      spans[earlier].end <= spans[later].start and spans[earlier].offset + gap <= spans[later].onset
    }
  }
}

// Each span has its whole lead-in and tail, unless a neighbor, a hole, sample 0 or the limit is in
// the way.
pub spec fn are_padded(spans: [Span], spacing: Spacing, limit: Int, lost: [Bool]) -> Bool {
  every at, span in spans {
    earliest = max(span.onset - spacing.lead_in, end_before(spans, at))
    latest = min(span.offset + spacing.tail, spans.get(at + 1)?.onset else limit)
    is_lead_in(span.start, span.onset, earliest, lost)
      and is_tail(span.offset, span.end, latest, lost)
  }
}

spec fn is_lead_in(start: Int, onset: Int, earliest: Int, lost: [Bool]) -> Bool {
  is_intact(lost, start, onset)
    and (start == earliest or start > earliest and is_lost(lost, start - 1))
}

spec fn is_tail(offset: Int, end: Int, latest: Int, lost: [Bool]) -> Bool {
  is_intact(lost, offset, end) and (end == latest or end < latest and is_lost(lost, end))
}

// Each span says how many of its samples are in holes, and whether its activity meets one.
pub spec fn are_marked(spans: [Span], lost: [Bool]) -> Bool {
  every span in spans {
    is_activity(span.onset, span.offset, span.lost_samples, span.is_onset_clipped, lost)
      and span.is_offset_clipped == is_lost(lost, span.offset)
  }
}

spec fn is_activity(
  onset: Int,
  offset: Int,
  lost_samples: Int,
  is_onset_clipped: Bool,
  lost: [Bool],
) -> Bool {
  offset <= lost.size
    and not is_lost(lost, onset)
    and not is_lost(lost, offset - 1)
    and lost_samples == count_lost(lost, onset, offset)
    and is_onset_clipped == is_lost(lost, onset - 1)
}

spec fn Open.is_true_to(self, lost: [Bool]) -> Bool {
  is_activity(@onset, @offset, @lost_samples, @is_onset_clipped, lost)
    and @lost_in_pause == count_lost(lost, @offset, lost.size)
    and is_intact(lost, @offset, @next_hole else lost.size)
    and if @next_hole is some(hole) { is_lost(lost, hole) } else { true }
}

// After more real samples it's still true, whether they're part of its pause or of its activity.
proof fn stays_true(activity: Open?, lost: [Bool], samples: Int) {
  spec all = lost + repeated(false, samples)

  require samples >= 1 and if activity is some(open) { open.is_true_to(lost) } else { true }

  claim if activity is some(open) {
    open.is_true_to(all)
      and is_activity(
        open.onset,
        all.size,
        open.lost_samples + open.lost_in_pause,
        open.is_onset_clipped,
        all,
      )
  }
}

pub spec fn is_lost(lost: [Bool], sample: Int) -> Bool { 0 <= sample < lost.size and lost[sample] }

spec fn is_intact(lost: [Bool], from: Int, to: Int) -> Bool {
  every sample in from..to { not is_lost(lost, sample) }
}

spec fn count_lost(lost: [Bool], from: Int, to: Int) -> Int {
  claim 0 <= result <= max(to - from, 0)

  if 0 <= from <= to <= lost.size { lost[from..to].count(is_in_hole => is_in_hole) } else { 0 }
}

pub spec fn repeated<T: Exact>(item: T, count: Int) -> [T] {
  range_list(0, max(count, 0)).map(_ => item)
}

pub spec fn end_before(spans: [Span], at: Int) -> Int { spans.get(at - 1)?.end else 0 }

// Every strong frame is in a span's activity, unless what follows it ends too soon. Each span's
// activity fits the verdicts, and is long enough.
pub spec fn are_cut_from(spans: [Span], verdicts: [Verdict], spacing: Spacing) -> Bool {
  are_long_enough(spans, spacing)
    and (every span in spans { fits(span.onset, span.offset, verdicts, spacing) })
    and every frame, verdict in verdicts {
      if verdict == :strong {
        (any span in spans { holds(span.onset, span.offset, frame, spacing.hop) })
          or ends_too_soon(frame, verdicts, spacing)
      }
    }
}

pub spec fn are_long_enough(spans: [Span], spacing: Spacing) -> Bool {
  every span in spans { span.offset - span.onset >= spacing.shortest_activity }
}

// Activity that began with this frame would be too short, going by the verdicts so far. That's
// never so if the shortest activity is 0.
pub spec fn ends_too_soon(frame: Int, verdicts: [Verdict], spacing: Spacing) -> Bool {
  any last in frame..verdicts.size {
    (last + 1 - frame) * spacing.hop < spacing.shortest_activity
      and is_quiet_for_gap((last + 1) * spacing.hop, verdicts, spacing)
  }
}

// The same, once the whole gap has passed, so that no later verdict can change it.
spec fn was_left_out(frame: Int, verdicts: [Verdict], spacing: Spacing) -> Bool {
  any last in frame..verdicts.size {
    (last + 1 - frame) * spacing.hop < spacing.shortest_activity
      and is_quiet_for_gap((last + 1) * spacing.hop, verdicts, spacing)
      and (last + 1) * spacing.hop + spacing.gap <= verdicts.size * spacing.hop
  }
}

spec fn is_quiet_for_gap(offset: Int, verdicts: [Verdict], spacing: Spacing) -> Bool {
  every frame, verdict in verdicts {
    if offset <= frame * spacing.hop < offset + spacing.gap { verdict == :quiet }
  }
}

// Activity that's long enough is never lost. If the frames `from..to` begin with a strong one, end
// with one that isn't quiet and have no pause that reaches the gap, one span has them all.
pub proof fn long_enough_is_kept(
  spans: [Span],
  verdicts: [Verdict],
  from: Int,
  to: Int,
  spacing: Spacing,
) {
  require are_cut_from(spans, verdicts, spacing) and 0 <= from < to <= verdicts.size
  require verdicts[from] == :strong and (to - from) * spacing.hop >= spacing.shortest_activity
  require every pause in from..to {
    any next in pause..to {
      (next - pause) * spacing.hop < spacing.gap and verdicts[next] != :quiet
    }
  }

  claim any span in spans {
    span.onset <= from * spacing.hop and to * spacing.hop <= span.offset
  }

  prove every last in from..to - 1 {
    not is_quiet_for_gap((last + 1) * spacing.hop, verdicts, spacing)
  }
}

pub spec fn holds(onset: Int, offset: Int, frame: Int, hop: Int) -> Bool {
  onset <= frame * hop and (frame + 1) * hop <= offset
}

// The activity begins with a strong frame, and ends with one that isn't quiet. All is quiet for the
// length of the gap after that, and never for that long before.
pub spec fn fits(onset: Int, offset: Int, verdicts: [Verdict], spacing: Spacing) -> Bool {
  (any frame, verdict in verdicts { frame * spacing.hop == onset and verdict == :strong })
    and (any frame, verdict in verdicts {
      (frame + 1) * spacing.hop == offset and verdict != :quiet
    })
    and is_quiet_for_gap(offset, verdicts, spacing)
    and has_no_long_pause(onset, offset, verdicts, spacing)
}

// Later frames change nothing about activity whose gap has passed, and nor do quiet ones about any.
proof fn still_fits(
  onset: Int,
  offset: Int,
  verdicts: [Verdict],
  more: [Verdict],
  spacing: Spacing,
) {
  require fits(onset, offset, verdicts, spacing)
  require offset + spacing.gap <= verdicts.size * spacing.hop
    or every verdict in more { verdict == :quiet }

  claim fits(onset, offset, verdicts + more, spacing)
}

spec fn has_no_long_pause(onset: Int, offset: Int, verdicts: [Verdict], spacing: Spacing) -> Bool {
  every to in 0..=verdicts.size {
    every from in 0..to {
      if onset <= from * spacing.hop
          and to * spacing.hop <= offset
          and (to - from) * spacing.hop >= spacing.gap {
        any frame in from..to { verdicts[frame] != :quiet }
      }
    }
  }
}
