// What holds of a whole stream, however it's divided into pushes. This file is only here for its
// proofs, and the package's users can't import it.
import ./activity { Detector, Segment, Settings }

// A push that's refused is skipped, and the stream goes on.
pub fn record(chosen: Settings, pushes: [List<F64>]) -> List<Segment> {
  // The segments are in order, and no sample is in two of them.
  claim if succeeds {
    every later in 0..result.size {
      every earlier in 0..later { result[earlier].end <= result[later].start }
    }
  }

  // The pause between two segments lasts at least the gap.
  claim if succeeds {
    every later in 1..result.size {
      pause = result[later].onset - result[later - 1].offset
      pause * 1_000_000 >= chosen.gap.micros() * chosen.sample_rate
    }
  }

  var detector = Detector.new(chosen), segments = List<Segment>()
  spec spacing = detector.spacing()
  for readings in pushes {
    invariant detector.spacing() == spacing and identical(detector.segments(), segments)

    segments.append(detector.push(readings) catch _ { continue })
  }

  segments + detector.finish()
}
