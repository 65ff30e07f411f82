// Turns the bands' evidence about each frame into segments.
import ../noise/band { Frame }
import ../noise/level { Rise }
import ../promises/positions { are_apart, are_cut_from, are_marked, are_padded, holds }
import ../promises/strengths { has_its_bands }
import ../proofs/lists { repeated }
import ../proofs/tallying { are_peaks, peaks_follow, still_has_its_bands }
import ./cutter { Cutter }
import ./segment { Segment, as_list, segment_of, spans_of }
import ./span { Spacing, Verdict }
import ./tally { Tally }

pub type Segmenter {
  pub readonly margin: Rise,
  pub readonly cutter: Cutter,
  tally: Tally = Tally.new(),  // That of the open segment.
  candidate_tally: Tally = Tally.new(),
  pub readonly frames: ProofOnly<List<Frame>> = proof_only([]),      // All that it has been given.
  pub readonly segments: ProofOnly<List<Segment>> = proof_only([]),  // All that have been returned.
}
  claim @cutter.spans == spans_of(@segments)
  claim every segment in @segments { has_its_bands(segment, @frames, @cutter.spacing.hop) }
  claim @cutter.verdicts == verdicts_on(@frames, @margin)
  claim if @cutter.open is some(open) {
    are_peaks(@tally.peaks, open.onset, open.offset, @frames, @cutter.spacing.hop)
      and not @tally.peaks.is_empty()
  } else {
    @tally.peaks.is_empty()
  }

  claim if @cutter.candidate is some(next) {
    are_peaks(@candidate_tally.peaks, next.onset, next.offset, @frames, @cutter.spacing.hop)
  } else {
    @candidate_tally.peaks.is_empty()
  }

pub fn Segmenter.new(spacing: Spacing, margin: Rise) -> Segmenter {
  claim result.cutter.spacing == spacing and result.margin == margin
  claim result.frames == [] and result.segments.size == 0 and result.cutter.lost == []

  Segmenter { margin, cutter: Cutter.new(spacing) }
}

// Takes the next frame, and returns the segment that this completes, if any.
pub fn Segmenter.step(edit self, frame: Frame) -> Segment? {
  require @cutter.position <= Int.max_value() - @cutter.spacing.hop

  claim @cutter.spacing == old @cutter.spacing and @margin == old @margin
  claim @frames == old @frames + [frame]
  claim @cutter.lost == old @cutter.lost + repeated(false, @cutter.spacing.hop)
  claim identical(@segments, old @segments + as_list(result))
  claim if old @cutter.open is some(was) {
    was.is_continued(spans_of(as_list(result)), @cutter.open)
  }

  claim @cutter.keep_from() >= (old @cutter).keep_from()
  claim if result is some(segment) { segment.start >= (old @cutter).keep_from() }

  excess = frame.sum(((_, evidence)) => i128(evidence.excess))
  had_candidate = @cutter.candidate is not none
  span = @cutter.step(verdict(excess, @margin))
  @frames = proof_only(@frames + [frame])

  // If the activity has grown, no band stood out in the pause that it crossed.
  spec hop = @cutter.spacing.hop
  prove if @cutter.open is some(open) {
    every at, earlier in old @frames {
      if holds(open.onset, open.offset, at, hop) and earlier.size > 0 {
        if had_candidate and @cutter.is_active() {
          old @cutter.candidate is some(was) and holds(was.onset, was.offset, at, hop)
        } else {
          old @cutter.open is some(was) and span is none and holds(was.onset, was.offset, at, hop)
        }
      }
    }
  }

  prove if @cutter.candidate is some(next) {
    every at, earlier in old @frames {
      if holds(next.onset, next.offset, at, hop) and earlier.size > 0 {
        old @cutter.candidate is some(was) and holds(was.onset, was.offset, at, hop)
      }
    }
  }

  prove if span is some(done) {
    old @cutter.open is some(was) and (done.onset, done.offset) == (was.onset, was.offset)
  }

  // This frame may begin the next segment, so the last one takes its tally first.
  completed = span.map(done => segment_of(done, @tally.drain()))
  prove every segment in as_list(completed) { has_its_bands(segment, old @frames, hop) }
  prove every segment in @segments + as_list(completed) {
    has_its_bands(segment, @frames, hop)
  } by {
    still_has_its_bands(segment, old @frames, [frame], hop)
  }

  // The candidate has either become the open segment, or been left out.
  if had_candidate and @cutter.candidate is none {
    tally = replace(edit @candidate_tally, Tally.new())
    if @cutter.is_active() { @tally = tally }
  }

  spec earlier_peaks = @tally.peaks
  spec candidate_peaks = @candidate_tally.peaks
  if @cutter.is_active() { @tally.add(frame) }
  if @cutter.is_candidate_active() { @candidate_tally.add(frame) }
  prove if @cutter.is_active() { frame.size > 0 and @tally.peaks.has(frame[0].0) }

  // The tally had the peaks of the earlier frames, and now has this one's too.
  prove if @cutter.open is some(open) {
    are_peaks(@tally.peaks, open.onset, open.offset, @frames, hop)
  } by {
    if @cutter.open is some(open) {
      peaks_follow(@tally.peaks, earlier_peaks, open.onset, open.offset, old @frames, frame, hop)
    }
  }

  prove if @cutter.candidate is some(next) {
    are_peaks(@candidate_tally.peaks, next.onset, next.offset, @frames, hop)
  } by {
    if @cutter.candidate is some(next) {
      peaks_follow(
        @candidate_tally.peaks,
        candidate_peaks,
        next.onset,
        next.offset,
        old @frames,
        frame,
        hop,
      )
    }
  }

  @segments = proof_only(@segments + as_list(completed))
  completed
}

// Passes over frames in which every band was lost, and returns the segment that this completes, if
// any.
pub fn Segmenter.skip(edit self, count: Int) -> Segment? {
  require count >= 1 and @cutter.has_room_for(count)

  claim @cutter.spacing == old @cutter.spacing and @margin == old @margin
  claim @frames == old @frames + repeated(Frame(), count)
  claim @cutter.lost == old @cutter.lost + repeated(true, count * @cutter.spacing.hop)
  claim identical(@segments, old @segments + as_list(result))
  claim if old @cutter.open is some(was) {
    was.is_continued(spans_of(as_list(result)), @cutter.open)
  }

  claim @cutter.keep_from() >= (old @cutter).keep_from()
  claim if result is some(segment) { segment.start >= (old @cutter).keep_from() }

  span = @cutter.skip(count)
  if @cutter.candidate is none { @candidate_tally = Tally.new() }
  @frames = proof_only(@frames + repeated(Frame(), count))
  completed = span.map(done => segment_of(done, @tally.drain()))

  // Lost frames change no segment's bands.
  spec hop = @cutter.spacing.hop
  prove every segment in as_list(completed) { has_its_bands(segment, old @frames, hop) }
  prove every segment in @segments + as_list(completed) {
    has_its_bands(segment, @frames, hop)
  } by {
    still_has_its_bands(segment, old @frames, repeated(Frame(), count), hop)
  }

  @segments = proof_only(@segments + as_list(completed))
  completed
}

// Ends the stream, and returns the segment that's still open, if any.
pub fn Segmenter.finish(take self) -> Segment? {
  claim are_segments_of(
    old @segments + as_list(result),
    old @frames,
    old @cutter.lost,
    old @cutter.spacing,
    old @margin,
  )
  claim if old @cutter.open is some(was) { was.is_continued(spans_of(as_list(result)), none) }
  claim if result is some(segment) { segment.start >= (old @cutter).keep_from() }

  span = try @cutter.unfinished()
  segment_of(span, @tally.drain())
}

// The excess is summed over the bands, so several can together start a segment that none would
// start alone. A band that's under its threshold adds nothing, and takes nothing away.
fn verdict(excess: i128, margin: Int) -> Verdict {
  if excess == 0 { :quiet } else if excess < margin { :faint } else { :strong }
}

// It has returned just these since then, and has taken back nothing that it had said.
pub spec fn Segmenter.has_returned(self, segments: [Segment], earlier: Segmenter) -> Bool {
  @cutter.spacing == earlier.cutter.spacing
    and @margin == earlier.margin
    and identical(@segments, earlier.segments + segments)
    and @cutter.keep_from() >= earlier.cutter.keep_from()
    and (every segment in segments { segment.start >= earlier.cutter.keep_from() })
    and if earlier.cutter.open is some(was) {
      was.is_continued(spans_of(segments), @cutter.open)
    } else {
      true
    }
}

// These are the segments of a whole stream.
pub spec fn are_segments_of(
  segments: [Segment],
  frames: [Frame],
  lost: [Bool],
  spacing: Spacing,
  margin: Int,
) -> Bool {
  are_apart(spans_of(segments), spacing.gap)
    and are_padded(spans_of(segments), spacing, frames.size * spacing.hop, lost)
    and are_marked(spans_of(segments), lost)
    and are_cut_from(spans_of(segments), verdicts_on(frames, margin), spacing)
    and every segment in segments { has_its_bands(segment, frames, spacing.hop) }
}

pub spec fn verdicts_on(frames: [Frame], margin: Int) -> [Verdict] {
  frames.map(frame => verdict_on(frame, margin))
}

// A margin's worth of evidence can start a segment, and any at all keeps one going.
pub spec fn verdict_on(frame: Frame, margin: Int) -> Verdict {
  if frame.size == 0 { return :quiet }
  if frame.sum(((_, evidence)) => evidence.excess) >= margin { :strong } else { :faint }
}
