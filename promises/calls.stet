// The terms in which activity.stet makes its promises on each call. There's no code here.
part of activity

// Every segment that has been returned.
internal spec fn Detector.segments(self) -> [Segment] { @segmenter.segments }

// The verdict on each frame that has been judged.
spec fn Detector.verdicts(self) -> [Verdict] { verdicts_on(@segmenter.frames, @plan.tuning.margin) }

// The first of the segments, or else what's ongoing after them, is this or a longer version of it.
spec fn Ongoing.is_continued(self, segments: [Segment], ongoing: Ongoing?) -> Bool {
  if segments.first() is some(next) {
    next.start == @start and next.onset == @onset and next.offset >= @offset
  } else {
    ongoing is some(now) and now.start == @start and now.onset == @onset and now.offset >= @offset
  }
}

spec data Judged { frames: [Frame] }

// These would be all of the segments if the stream ended here. Only one list of frames agrees with
// the bands, so the `any` leaves no choice.
internal spec fn Detector.has_segments(self, all: [Segment]) -> Bool {
  any judged: Judged { @has_segments_by(judged, all) }
}

spec fn Detector.has_segments_by(self, judged: Judged, all: [Segment]) -> Bool {
  judged.frames.size == @bands.pushed
    and are_frames_of(judged.frames, @bands.all)
    and are_segments_of(all, judged.frames, @lost(), @plan.spacing, @plan.tuning.margin)
}

internal spec fn Detector.spacing(self) -> Spacing { @plan.spacing }

internal spec fn Detector.samples_pushed(self) -> Int { @bands.pushed * @plan.spacing.hop }

internal spec fn Detector.tuning(self) -> Tuning { @plan.tuning }

internal spec fn Detector.zero_is_lost(self) -> Bool { @plan.zero_is_lost }

// Every reading that this band has been given, with none for one that was lost.
internal spec fn Detector.powers(self, band: Int) -> [F64?] {
  if @bands.all.get(band) is some(found) { found.powers() } else { [] }
}

internal spec fn Detector.recording(self) -> [[F64?]] { powers_of(@bands.all) }

// Whether each sample so far is in a hole.
internal spec fn Detector.lost(self) -> [Bool] {
  lost_in(@recording(), @bands.pushed, @plan.spacing.hop)
}

internal spec fn columns(readings: [F64], chosen: Settings) -> [[F64?]] {
  range_list(0, max(chosen.bands, 0))
    .map(band => column(readings, chosen.bands, band, chosen.zero_is_lost))
}

// One band's readings, out of whole frames.
internal spec fn column(readings: [F64], bands: Int, band: Int, zero_is_lost: Bool) -> [F64?] {
  if bands < 1 { return [] }
  range_list(0, readings.size / bands).map(frame => {
    power = readings.get(frame * bands + band) else 0.0
    if zero_is_lost and power == 0.0 { none } else { some(power) }
  })
}
