// What a Cutter does with a whole stream of verdicts. This file is here for its proofs, and for the
// tests.
import ../promises/positions { are_apart, are_cut_from, are_padded }
import ../proofs/lists { repeated }
import ./cutter { Cutter }
import ./span { Spacing, Span, Verdict }

pub fn cut(spacing: Spacing, verdicts: [Verdict]) -> List<Span> {
  claim are_apart(result, spacing.gap)
  claim are_padded(
    result,
    spacing,
    verdicts.size * spacing.hop,
    repeated(false, verdicts.size * spacing.hop),
  )
  claim are_cut_from(result, verdicts, spacing)

  var cutter = Cutter.new(spacing), spans = List<Span>()
  for done, next in verdicts {
    invariant cutter.spacing == spacing and cutter.verdicts == verdicts[..done]
    invariant spans == cutter.spans
    invariant cutter.lost == repeated(false, done * spacing.hop)

    if cutter.step(next) is some(span) { spans.push(span) }
  }

  if cutter.unfinished() is some(span) { spans.push(span) }
  spans
}
