import ../promises/streams { cut }

// In a picture, # is a strong frame, + is a faint one and . is a quiet one.
fn cut_picture(spacing: Spacing, picture: Str) -> List<(Int, Int)> {
  verdicts: List<Verdict> = picture.bytes.map(mark => match mark {
    '#' => Verdict.strong
    '+' => Verdict.faint
    else => Verdict.quiet
  })

  cut(spacing, verdicts).map(span => (span.start, span.end))
}

const bare = Spacing { hop: 10, gap: 30, lead_in: 0, tail: 0 }
const padded = Spacing { ..bare, lead_in: 13, tail: 25 }

test "a pause splits once it's as long as the gap" {
  expect cut_picture(bare, ".#..#.") == [(10, 50)]
  expect cut_picture(bare, ".#...#.") == [(10, 20), (50, 60)]
  expect cut_picture(Spacing { ..bare, gap: 31 }, ".#...#.") == [(10, 60)]
}

test "faint frames keep a segment going, and don't start one" {
  expect cut_picture(bare, "++++") == []
  expect cut_picture(bare, "+#..+..+...+") == [(10, 80)]
}

test "the lead-in and the tail are exact to the sample" {
  expect cut_picture(padded, "...##.....") == [(17, 75)]
}

test "padding stops at the ends of the stream" { expect cut_picture(padded, ".#.") == [(0, 30)] }

test "neighbors share the pause between them, and the tail comes first" {
  expect cut_picture(padded, "..#...#...") == [(7, 55), (55, 95)]
  expect cut_picture(Spacing { ..padded, tail: 99 }, "..#...#.") == [(7, 60), (60, 80)]
}

test "a span is returned as soon as its gap and its tail have passed" {
  var cutter = Cutter.new(padded)
  for verdict in [Verdict.strong, :quiet, :quiet] { expect cutter.step(verdict) is none }
  expect cutter.step(:quiet) == Span { start: 0, onset: 0, offset: 10, end: 35 }
}

test "padding stops at the nearest hole, and a hole that's crossed is counted" {
  var cutter = Cutter.new(padded)
  expect cutter.skip(2) is none and cutter.keep_from() == 20
  expect cutter.step(:strong) is none and cutter.skip(2) is none and cutter.step(:faint) is none
  expect cutter.step(:quiet) is none and cutter.skip(1) is none
  expect cutter.step(:quiet)
    == Span { start: 20, onset: 20, offset: 60, end: 70, lost_samples: 20, is_onset_clipped: true }
}

test "a span whose tail has met a hole waits only for its gap" {
  var cutter = Cutter.new(Spacing { ..padded, tail: 999 })
  expect cutter.step(:strong) is none and cutter.skip(2) is none
  expect cutter.skip(1) == Span { start: 0, onset: 0, offset: 10, end: 10, is_offset_clipped: true }
}

test "activity is kept once it's as long as the shortest, counting its pauses and faint frames" {
  spacing = Spacing { ..bare, shortest_activity: 30 }
  expect cut_picture(spacing, ".##...###...#.+...+#+") == [(60, 90), (120, 150)]
  expect cut_picture(Spacing { ..spacing, shortest_activity: 31 }, ".##...###...#.+") == []
}

test "what's left out doesn't cut a lead-in or a tail short" {
  spacing = Spacing { ..bare, lead_in: 45, tail: 55, shortest_activity: 20 }
  expect cut_picture(spacing, ".#...##...#......") == [(5, 125)]
  expect cut_picture(spacing, ".#...##...#") == [(5, 110)]
  expect cut_picture(spacing, ".#...##...#..#") == [(5, 100), (100, 140)]
}

test "a span waits for a candidate in its tail, and a hole can settle both" {
  var cutter = Cutter.new(Spacing { ..bare, tail: 45, shortest_activity: 20 })
  for verdict in [Verdict.strong, :strong, :quiet, :quiet, :quiet, :strong] {
    expect cutter.step(verdict) is none
  }

  expect cutter.skip(2) is none and cutter.keep_from() == 0
  expect cutter.skip(1) == Span { start: 0, onset: 0, offset: 20, end: 60 }
  expect cutter.unfinished() is none and cutter.keep_from() == 90
}

// A plain version that sees the whole stream. It finds the activity first, and then pads what's
// long enough.
fn plain_cut(spacing: Spacing, verdicts: [Verdict]) -> List<Span> {
  var runs = List<(Int, Int)>()
  for frame, verdict in verdicts {
    (from, to) = (frame * spacing.hop, (frame + 1) * spacing.hop)
    is_near = runs.last() is some(run) and from - run.1 < spacing.gap
    if is_near and verdict != :quiet {
      runs[runs.size - 1].1 = to
    } else if verdict == :strong {
      runs.push((from, to))
    }
  }

  runs.retain(((onset, offset)) => offset - onset >= spacing.shortest_activity)
  var spans = List<Span>()
  for at, (onset, offset) in runs {
    earliest = spans.last()?.end else 0
    latest = if at + 1 < runs.size { runs[at + 1].0 } else { verdicts.size * spacing.hop }
    start = max(onset - spacing.lead_in, earliest)
    spans.push(Span { start, onset, offset, end: min(offset + spacing.tail, latest) })
  }

  spans
}

test "every short stream is cut as the plain version cuts it" {
  spacing = Spacing {
    hop: 2,
    gap: each(1, 4, 5),
    lead_in: each(0, 3),
    tail: each(0, 3, 7),
    shortest_activity: each(0, 4, 5),
  }

  for number in 0..3.pow(7) {
    verdicts = List.filled_by(7, at => Verdict.all[number / 3.pow(at) % 3])
    expect cut(spacing, verdicts) == plain_cut(spacing, verdicts)
  }
}

type Few = Int where 0 <= it <= 12

test "so are longer ones" (
  verdicts: [Verdict],
  hop: Few,
  gap: Few,
  lead_in: Few,
  tail: Few,
  shortest: Few,
) {
  spacing = Spacing {
    hop: hop + 1,
    gap: gap + 1,
    lead_in,
    tail,
    shortest_activity: each(0, 3 * shortest),
  }

  expect cut(spacing, verdicts) == plain_cut(spacing, verdicts)
}
