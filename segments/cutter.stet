// Turns a verdict on each frame into spans of samples. It knows nothing of power or bands.
//
// A hole is a run of frames that were lost. It counts as quiet, and no lead-in or tail goes into
// it.
//
// Activity begins as a candidate, and becomes the open span once it's long enough. If its gap
// passes first it's left out, and the spans around it are padded as if it had been quiet.
import ../promises/positions {
  are_apart, are_cut_from, are_long_enough, are_marked, are_padded, end_before, fits, holds,
  is_intact, is_lead_in, is_lost, is_short_run,
}
import ../proofs/cutting { still_fits }
import ../proofs/lists { repeated }
import ./draft { Draft, stays_true }
import ./span { Spacing, Span, Verdict }

pub type Cutter {
  pub readonly spacing: Spacing,
  pub readonly position: Int = 0,  // The first sample of the next frame.
  pub readonly open: Draft? = none,

  // Activity that's too short so far. If it began in the open span's tail, that span has to wait,
  // since its tail stops there only if the candidate is kept.
  pub readonly candidate: Draft? = none,

  pub readonly last_end: Int = 0,  // The end of the last span that was returned.
  hole_end: Int? = none,  // The end of the last hole.
  pub readonly spans: ProofOnly<List<Span>> = proof_only([]),  // All that have been returned.
  pub readonly verdicts: ProofOnly<List<Verdict>> = proof_only([]),  // All that it has been given.
  pub readonly lost: ProofOnly<List<Bool>> = proof_only([]),  // Whether each sample is in a hole.
} where 0 <= last_end <= position
  claim @lost.size == @position and is_intact(@lost, @hole_end else 0, @position)
  claim if @hole_end is some(end) { is_lost(@lost, end - 1) }
  claim @position == @verdicts.size * @spacing.hop
  claim @last_end == end_before(@spans, @spans.size)
  claim are_apart(@spans, @spacing.gap) and are_padded(@spans, @spacing, @next_onset(), @lost)
  claim are_marked(@spans, @lost)
  claim every span in @spans {
    span.end <= @last_end and span.offset + @spacing.gap <= @next_onset()
  }

  claim if @open is some(open) {
    is_lead_in(open.start, open.onset, max(open.onset - @spacing.lead_in, @last_end), @lost)
      and open.offset <= @position
      and open.is_true_to(@lost)
      and open.offset - open.onset >= @spacing.shortest_activity
      and if @candidate is some(next) {
        open.offset + @spacing.gap <= next.onset and not open.is_over(next.onset, @spacing)
      } else {
        not open.is_over(@position, @spacing)
      }
  } else if @spans.last() is some(last) {
    last.end == last.offset + @spacing.tail or is_lost(@lost, last.end)
  }

  claim if @candidate is some(next) {
    earliest = if @open is none {
      max(next.onset - @spacing.lead_in, @last_end)
    } else {
      next.onset
    }

    is_lead_in(next.start, next.onset, earliest, @lost)
      and next.offset <= @position < next.offset + @spacing.gap
      and next.is_true_to(@lost)
      and next.offset - next.onset < @spacing.shortest_activity
  }

  claim are_long_enough(@spans, @spacing)
  claim every span in @spans { fits(span.onset, span.offset, @verdicts, @spacing) }
  claim if @open is some(open) { fits(open.onset, open.offset, @verdicts, @spacing) }
  claim if @candidate is some(next) { fits(next.onset, next.offset, @verdicts, @spacing) }
  claim every frame, verdict in @verdicts {
    if verdict == :strong {
      (any span in @spans { holds(span.onset, span.offset, frame, @spacing.hop) })
        or @open is some(open) and holds(open.onset, open.offset, frame, @spacing.hop)
        or @candidate is some(next) and holds(next.onset, next.offset, frame, @spacing.hop)
        or was_left_out(frame, @verdicts, @spacing)
    }
  }

pub fn Cutter.new(spacing: Spacing) -> Cutter {
  claim result.spacing == spacing and result.position == 0
  claim result.open is none and result.candidate is none
  claim result.spans == [] and result.verdicts == [] and result.lost == []

  Cutter { spacing }
}

// Takes the verdict on the next frame, and returns the span that this completes, if any. That span
// never has this frame in its activity.
pub fn Cutter.step(edit self, verdict: Verdict) -> Span? {
  require @position <= Int.max_value() - @spacing.hop

  claim @spacing == old @spacing and @position == old @position + @spacing.hop
  claim @verdicts == old @verdicts + [verdict]
    and @lost == old @lost + repeated(false, @spacing.hop)
  claim @spans == if result is some(span) { old @spans + [span] } else { old @spans }
  claim if old @open is some(was) {
    was.is_continued(if result is some(span) { [span] } else { [] }, @open)
  }

  claim @keep_from() >= (old self).keep_from()
  claim if result is some(span) { span.start >= (old self).keep_from() }

  // What's returned is the open span as it was. Any draft is new, or else grew from an earlier one.
  claim if result is some(span) {
    old @open is some(was) and (span.onset, span.offset) == (was.onset, was.offset)
  }

  claim if @candidate is some(next) { next.grew_from(old @candidate, old @verdicts, @spacing.hop) }
  claim if @open is some(open) {
    was = if old @candidate is not none and open.offset == @position {
      old @candidate
    } else if result is none {
      old @open
    } else {
      none
    }

    open.grew_from(was, old @verdicts, @spacing.hop)
  }

  prove every span in @spans {
    fits(span.onset, span.offset, @verdicts + [verdict], @spacing)
  } by {
    still_fits(span.onset, span.offset, @verdicts, [verdict], @spacing)
  }

  proof stays_true(@open, @lost, @spacing.hop)
  proof stays_true(@candidate, @lost, @spacing.hop)

  from = @position
  to = from + @spacing.hop
  var open = @open, candidate = @candidate, completed: Span? = none
  if @open is some(current) and current.is_within_gap(from, @spacing) and verdict != :quiet {
    open = current.extended_to(to)
  } else if @candidate is some(current) and verdict != :quiet {
    candidate = current.extended_to(to)
  } else if verdict == :strong {
    // If the tail and the next lead-in both want a sample, the tail gets it.
    start = @next_start(@unfinished()?.end else @last_end)
    candidate = Draft { start, onset: from, offset: to, is_onset_clipped: @hole_end == from }
  } else if @candidate is some(current) and not current.is_within_gap(to, @spacing) {
    candidate = none
  }

  if candidate is some(next) and next.offset - next.onset >= @spacing.shortest_activity {
    completed = open?.ending_by(next.onset, @spacing)
    open = next
    candidate = none
  } else if candidate is none and open is some(current) and current.is_over(to, @spacing) {
    completed = current.ending_by(to, @spacing)
    open = none
  }

  self = Cutter {
    ..self,
    position: to,
    open,
    candidate,
    last_end: completed?.end else @last_end,
    spans: proof_only(if completed is some(span) { @spans + [span] } else { @spans }),
    verdicts: proof_only(@verdicts + [verdict]),
    lost: proof_only(@lost + repeated(false, @spacing.hop)),
  }

  completed
}

// Passes over frames that were lost, and returns the span that this completes, if any.
pub fn Cutter.skip(edit self, frames: Int) -> Span? {
  require frames >= 1 and @has_room_for(frames)

  claim @spacing == old @spacing and @position == old @position + frames * @spacing.hop
  claim @verdicts == old @verdicts + repeated(Verdict.quiet, frames)
  claim @lost == old @lost + repeated(true, frames * @spacing.hop)
  claim @spans == if result is some(span) { old @spans + [span] } else { old @spans }
  claim if old @open is some(was) {
    was.is_continued(if result is some(span) { [span] } else { [] }, @open)
  }

  claim @keep_from() >= (old self).keep_from()
  claim if result is some(span) { span.start >= (old self).keep_from() }

  spec pause = repeated(Verdict.quiet, frames)
  prove every span in @spans { fits(span.onset, span.offset, @verdicts + pause, @spacing) } by {
    still_fits(span.onset, span.offset, @verdicts, pause, @spacing)
  }

  samples = frames * @spacing.hop
  to = @position + samples
  var open = @open?.with_hole(@position, to), candidate: Draft? = none, completed: Span? = none
  if @candidate is some(current) and current.is_within_gap(to, @spacing) {
    candidate = current.with_hole(@position, to)
  } else if open is some(current) and current.is_over(to, @spacing) {
    completed = current.ending_by(to, @spacing)
    open = none
  }

  self = Cutter {
    ..self,
    position: to,
    open,
    candidate,
    last_end: completed?.end else @last_end,
    hole_end: to,
    spans: proof_only(if completed is some(span) { @spans + [span] } else { @spans }),
    verdicts: proof_only(@verdicts + repeated(Verdict.quiet, frames)),
    lost: proof_only(@lost + repeated(true, samples)),
  }

  completed
}

// The open span as it would be if the stream ended here, with as much of its tail as has arrived. A
// candidate would be left out.
pub fn Cutter.unfinished(self) -> Span? {
  spec all = if result is some(span) { @spans + [span] } else { @spans }

  claim are_apart(all, @spacing.gap) and are_padded(all, @spacing, @position, @lost)
  claim are_marked(all, @lost)
  claim are_cut_from(all, @verdicts, @spacing)

  open = try @open
  open.ending_by(@position, @spacing)
}

// No span that's still to be returned starts before this.
pub fn Cutter.keep_from(self) -> Int {
  @open?.start else @candidate?.start else @next_start(@last_end)
}

// Where a span would start if its activity began with the next frame.
fn Cutter.next_start(self, last_end: Int) -> Int {
  max(@position - @spacing.lead_in, max(last_end, @hole_end else 0))
}

// Whether an Int could count the samples, with this many more frames.
pub fn Cutter.has_room_for(self, frames: Int) -> Bool {
  i128(@position) + i128(frames) * @spacing.hop <= Int.max_value()
}

// No activity that's still to be returned begins before this.
pub spec fn Cutter.next_onset(self) -> Int { @open?.onset else @candidate?.onset else @position }

// Activity that began with this frame was too short, and its whole gap has passed, so no later
// verdict can change that.
spec fn was_left_out(frame: Int, verdicts: [Verdict], spacing: Spacing) -> Bool {
  any last in frame..verdicts.size {
    is_short_run(frame, last, verdicts, spacing)
      and (last + 1) * spacing.hop + spacing.gap <= verdicts.size * spacing.hop
  }
}
