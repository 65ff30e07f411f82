// Turns the bands' evidence about each frame into segments.
import ../noise/band { Frame }
import ../noise/level { Rise }
import ../promises/evidence { are_segments_of, has_its_bands, verdicts_on }
import ../proofs/lists { repeated }
import ../proofs/tallying { is_tally_of, still_have_their_bands, tally_follows }
import ./cutter { Cutter }
import ./draft { Draft, has_frame }
import ./segment { Segment, as_list, segment_of, spans_of }
import ./span { Spacing, Verdict }
import ./tally { Tally }

pub type Segmenter {
  pub readonly margin: Rise,
  pub readonly cutter: Cutter,
  open_tally: Tally = Tally.new(),
  candidate_tally: Tally = Tally.new(),
  pub readonly frames: ProofOnly<List<Frame>> = proof_only([]),      // All that it has been given.
  pub readonly segments: ProofOnly<List<Segment>> = proof_only([]),  // All that have been returned.
}
  claim @cutter.spans == spans_of(@segments)
  claim every segment in @segments { has_its_bands(segment, @frames, @cutter.spacing.hop) }
  claim @cutter.verdicts == verdicts_on(@frames, @margin)
  claim is_tally_of(@open_tally, @cutter.open, @frames, @cutter.spacing.hop)
  claim is_tally_of(@candidate_tally, @cutter.candidate, @frames, @cutter.spacing.hop)
  claim @cutter.open is none or not @open_tally.peaks.is_empty()

pub fn Segmenter.new(spacing: Spacing, margin: Rise) -> Segmenter {
  claim result.cutter.spacing == spacing and result.margin == margin
  claim result.frames == [] and result.segments.size == 0 and result.cutter.lost == []

  Segmenter { margin, cutter: Cutter.new(spacing) }
}

// Takes the next frame, and returns the segment that this completes, if any.
pub fn Segmenter.step(edit self, frame: Frame) -> Segment? {
  require @cutter.position <= Int.max_value() - @cutter.spacing.hop

  claim @frames == old @frames + [frame]
  claim @cutter.lost == old @cutter.lost + repeated(false, @cutter.spacing.hop)
  claim @has_returned(as_list(result), old self)

  excess = frame.sum(((_, evidence)) => i128(evidence.excess))
  had_candidate = @cutter.candidate is not none
  span = @cutter.step(verdict(excess, @margin))

  // This frame may begin the next segment, so the last one takes its tally first.
  completed = span.map(done => segment_of(done, @open_tally.drain()))

  // The candidate has either become the open segment, or been left out.
  if had_candidate and @cutter.candidate is none {
    tally = replace(edit @candidate_tally, Tally.new())
    if @cutter.open?.offset == @cutter.position { @open_tally = tally }
  }

  add_if_active(edit @open_tally, @cutter.open, frame, @cutter, @frames)
  add_if_active(edit @candidate_tally, @cutter.candidate, frame, @cutter, @frames)
  prove if @cutter.open?.offset == @cutter.position {
    frame.size > 0 and @open_tally.peaks.has(frame[0].0)
  }

  @segments = proof_only(@segments + as_list(completed))
  proof still_have_their_bands(@segments, @frames, [frame], @cutter.spacing.hop)
  @frames = proof_only(@frames + [frame])
  completed
}

// Passes over frames in which every band was lost, and returns the segment that this completes, if
// any.
pub fn Segmenter.skip(edit self, count: Int) -> Segment? {
  require count >= 1 and @cutter.has_room_for(count)

  spec lost = repeated(Frame(), count)

  claim @frames == old @frames + lost
  claim @cutter.lost == old @cutter.lost + repeated(true, count * @cutter.spacing.hop)
  claim @has_returned(as_list(result), old self)

  span = @cutter.skip(count)
  completed = span.map(done => segment_of(done, @open_tally.drain()))
  if @cutter.candidate is none { @candidate_tally = Tally.new() }

  @segments = proof_only(@segments + as_list(completed))
  proof still_have_their_bands(@segments, @frames, lost, @cutter.spacing.hop)
  @frames = proof_only(@frames + lost)
  completed
}

// Ends the stream, and returns the segment that's still open, if any.
pub fn Segmenter.finish(take self) -> Segment? {
  claim are_segments_of(
    old @segments + as_list(result),
    old @frames,
    old @cutter.lost,
    old @cutter.spacing,
    old @margin,
  )
  claim if old @cutter.open is some(was) { was.is_continued(spans_of(as_list(result)), none) }
  claim if result is some(segment) { segment.start >= (old @cutter).keep_from() }

  span = try @cutter.unfinished()
  segment_of(span, @open_tally.drain())
}

// Adds the frame that the cutter has just taken to a draft's tally, if it's part of that activity.
inline fn add_if_active(
  edit tally: Tally,
  draft: Draft?,
  frame: Frame,
  cutter: Cutter,
  earlier: ProofOnly<List<Frame>>,
) {
  spec hop = cutter.spacing.hop

  proved require is_tally_of(tally, draft, earlier, hop)
  proved require (draft?.offset == cutter.position) == has_frame(draft, earlier.size, hop)

  claim is_tally_of(tally, draft, earlier + [frame], hop)

  if draft?.offset == cutter.position { tally.add(frame) }
  proof tally_follows(tally, old tally, draft, earlier, frame, hop)
}

// The excess is summed over the bands, so several can together start a segment that none would
// start alone. A band that's under its threshold adds nothing, and takes nothing away.
fn verdict(excess: i128, margin: Int) -> Verdict {
  if excess == 0 { :quiet } else if excess < margin { :faint } else { :strong }
}

// It has returned just these since then, and has taken back nothing that it had said.
pub spec fn Segmenter.has_returned(self, segments: [Segment], earlier: Segmenter) -> Bool {
  @cutter.spacing == earlier.cutter.spacing
    and @margin == earlier.margin
    and identical(@segments, earlier.segments + segments)
    and @cutter.keep_from() >= earlier.cutter.keep_from()
    and (every segment in segments { segment.start >= earlier.cutter.keep_from() })
    and if earlier.cutter.open is some(was) {
      was.is_continued(spans_of(segments), @cutter.open)
    } else {
      true
    }
}
