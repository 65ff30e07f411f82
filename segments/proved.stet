// What a Cutter does with a whole stream of verdicts. This file is here for its proofs, and for the
// tests.
import ./cutter { Cutter, Spacing, Span, Verdict, are_apart, are_padded }

pub fn cut(spacing: Spacing, verdicts: [Verdict]) -> List<Span> {
  claim are_apart(result, spacing.gap)
  claim are_padded(result, spacing, verdicts.size * spacing.hop)

  // No strong frame is dropped.
  claim every frame, verdict in verdicts {
    if verdict == :strong {
      any span in result { holds(span.onset, span.offset, frame, spacing) }
    }
  }

  claim every span in result { fits(span.onset, span.offset, verdicts, spacing) }

  var cutter = Cutter.new(spacing), spans = List<Span>()
  for done, next in verdicts {
    invariant cutter.spacing == spacing and cutter.position == done * spacing.hop
    invariant spans == cutter.spans
    invariant every span in spans { fits(span.onset, span.offset, verdicts[..done], spacing) }
    invariant if cutter.open is some(open) {
      fits(open.onset, open.offset, verdicts[..done], spacing)
    }

    invariant every frame, verdict in verdicts[..done] {
      if verdict == :strong {
        (any span in spans { holds(span.onset, span.offset, frame, spacing) })
          or cutter.open is some(open) and holds(open.onset, open.offset, frame, spacing)
      }
    }

    if cutter.step(next) is some(span) { spans.push(span) }
  }

  if cutter.unfinished() is some(span) { spans.push(span) }
  spans
}

spec fn holds(onset: Int, offset: Int, frame: Int, spacing: Spacing) -> Bool {
  onset <= frame * spacing.hop and (frame + 1) * spacing.hop <= offset
}

// The activity begins with a strong frame, and ends with one that isn't quiet. All is quiet for the
// length of the gap after that.
spec fn fits(onset: Int, offset: Int, verdicts: [Verdict], spacing: Spacing) -> Bool {
  (any frame, verdict in verdicts { frame * spacing.hop == onset and verdict == :strong })
    and (any frame, verdict in verdicts {
      (frame + 1) * spacing.hop == offset and verdict != :quiet
    })
    and every frame, verdict in verdicts {
      if offset <= frame * spacing.hop < offset + spacing.gap { verdict == :quiet }
    }
}
