// Why activity stays as it was cut, and why none that's long enough is lost. There's no code here.
import ../promises/positions { are_cut_from, fits, is_quiet_for_gap }
import ../segments/span { Spacing, Span, Verdict }

// Later frames change nothing about activity whose gap has passed, and nor do quiet ones about any.
pub proof fn still_fits(
  onset: Int,
  offset: Int,
  verdicts: [Verdict],
  more: [Verdict],
  spacing: Spacing,
) {
  require fits(onset, offset, verdicts, spacing)
  require offset + spacing.gap <= verdicts.size * spacing.hop
    or every verdict in more { verdict == :quiet }

  claim fits(onset, offset, verdicts + more, spacing)
}

// Activity that's long enough is never lost. If the frames `from..to` begin with a strong one, end
// with one that isn't quiet and have no pause that reaches the gap, one span has them all.
pub proof fn long_enough_is_kept(
  spans: [Span],
  verdicts: [Verdict],
  from: Int,
  to: Int,
  spacing: Spacing,
) {
  require are_cut_from(spans, verdicts, spacing) and 0 <= from < to <= verdicts.size
  require verdicts[from] == :strong and (to - from) * spacing.hop >= spacing.shortest_activity
  require every pause in from..to {
    any next in pause..to {
      (next - pause) * spacing.hop < spacing.gap and verdicts[next] != :quiet
    }
  }

  claim any span in spans {
    span.onset <= from * spacing.hop and to * spacing.hop <= span.offset
  }

  prove every last in from..to - 1 {
    not is_quiet_for_gap((last + 1) * spacing.hop, verdicts, spacing)
  }
}
