// How what the segmenter has been told agrees with what the bands know, and why it still does as
// frames are added, judged and skipped. There's no code here.
import ../noise/band { Frame }
import ../noise/bands { Bands, are_frames_of, is_frame_of, is_hole, powers_of }
import ../segments/segmenter { Segmenter }
import ./lists { repeated }

// The segmenter has been given just the frames that have been judged.
pub spec fn are_in_step(bands: Bands, segmenter: Segmenter) -> Bool {
  judged = bands.pushed - bands.waiting
  segmenter.frames.size == judged
    and are_frames_of(segmenter.frames, bands.all)
    and segmenter.cutter.lost == lost_in(powers_of(bands.all), judged, segmenter.cutter.spacing.hop)
}

// Whether each sample of the first few frames is in a hole.
pub spec fn lost_in(recording: [[F64?]], frames: Int, hop: Int) -> [Bool] {
  if hop < 1 { return [] }
  range_list(0, max(frames * hop, 0)).map(sample => is_hole(recording, sample / hop))
}

// A new frame changes nothing about those that have been judged.
pub proof fn in_step_after_adding(bands: Bands, earlier: Bands, segmenter: Segmenter) {
  require are_in_step(earlier, segmenter) and bands.all.size == earlier.all.size
  require bands.pushed == earlier.pushed + 1 and bands.waiting == earlier.waiting + 1
  require earlier.waiting == min(earlier.pushed, earlier.tuning.smoothing - 1)
  require every at, band in bands.all {
    band.has_added(band.powers()[earlier.pushed], earlier.all[at])
  }

  claim are_in_step(bands, segmenter)

  prove are_frames_of(segmenter.frames, bands.all)

  same_holes(bands, earlier)
}

// What the segmenter will have once it's told of the frame that has just been judged.
pub proof fn in_step_after_judging(
  bands: Bands,
  earlier: Bands,
  segmenter: Segmenter,
  frame: Frame,
  is_lost: Bool,
) {
  spec judged = earlier.pushed - earlier.waiting
  spec hop = segmenter.cutter.spacing.hop

  require bands.has_judged(1, earlier) and is_frame_of(frame, earlier.all, judged)
  require is_lost == is_hole(powers_of(earlier.all), judged)

  claim if is_lost { frame.size == 0 }
  claim if are_in_step(earlier, segmenter) {
    are_frames_of(segmenter.frames + [frame], bands.all)
      and segmenter.cutter.lost + repeated(is_lost, hop)
        == lost_in(powers_of(bands.all), judged + 1, hop)
  }

  lost_in_more(powers_of(bands.all), powers_of(bands.all), judged, 1, is_lost, hop)
}

// The segmenter was told of the first `passed` of the skipped frames, and the others are waiting.
pub proof fn in_step_after_skipping(
  bands: Bands,
  earlier: Bands,
  count: Int,
  segmenter: Segmenter,
  before: Segmenter,
  passed: Int,
) {
  spec hop = before.cutter.spacing.hop

  require are_in_step(earlier, before) and bands.all.size == earlier.all.size
  require 0 <= passed <= count and (passed == 0 or earlier.waiting == 0)
  require bands.pushed == earlier.pushed + count
    and bands.waiting == earlier.waiting + count - passed
  require every at, band in bands.all { band.has_skipped(count, earlier.all[at]) }
  require segmenter.frames == before.frames + repeated(Frame(), passed)
  require segmenter.cutter.lost == before.cutter.lost + repeated(true, passed * hop)
  require segmenter.cutter.spacing == before.cutter.spacing

  claim are_in_step(bands, segmenter)

  judged = before.frames.size
  prove every band in bands.all {
    every frame in earlier.pushed..bands.pushed {
      band.powers()[frame] is none and band.evidence_at(frame) is none
    }
  }

  prove are_frames_of(before.frames, bands.all)
  same_holes(bands, earlier)
  lost_in_more(powers_of(bands.all), powers_of(earlier.all), judged, passed, true, hop)
}

proof fn same_holes(bands: Bands, earlier: Bands) {
  require bands.all.size == earlier.all.size and bands.pushed >= earlier.pushed
  require every at, band in bands.all {
    identical(band.powers()[..earlier.pushed], earlier.all[at].powers())
  }

  claim every frame in 0..earlier.pushed {
    is_hole(powers_of(bands.all), frame) == is_hole(powers_of(earlier.all), frame)
  }
}

// The recording has grown, and the next few frames are either all a hole or all not.
proof fn lost_in_more(
  recording: [[F64?]],
  earlier: [[F64?]],
  frames: Int,
  count: Int,
  is_lost: Bool,
  hop: Int,
) {
  require frames >= 0 and count >= 0 and hop >= 1
  require every frame in 0..frames { is_hole(recording, frame) == is_hole(earlier, frame) }
  require every frame in frames..frames + count { is_hole(recording, frame) == is_lost }

  claim lost_in(recording, frames + count, hop)
    == lost_in(earlier, frames, hop) + repeated(is_lost, count * hop)
}
