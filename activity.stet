// Cuts a stream of power readings into the segments that stand above its noise.
//
// Each band's noise floor is followed through its recent minimums, so there's no threshold to set,
// and the readings can be in any unit.

pub module

// A recorder runs unattended, so every index, sum and contract has to be proved safe.
must only panic explicitly

part promises/calls

import ./noise/band { Frame }
import ./noise/bands { Bands, are_frames_of, powers_of }
import ./noise/level { decibels }
import ./noise/losses { remembered }
import ./noise/tracker { is_noise_of }
import ./noise/tuning { Tuning }
import ./promises/evidence { are_segments_of, has_its_bands, verdicts_on }
import ./promises/positions {
  are_apart, are_long_enough, are_marked, are_padded, ends_too_soon, fits, holds, is_lost,
}
import ./promises/readings { are_true_to, are_true_under }
import ./proofs/in_step {
  are_in_step, in_step_after_adding, in_step_after_judging, in_step_after_skipping, lost_in,
}
import ./proofs/keeping { follow_readings }
import ./proofs/lists { repeated }
import ./segments/draft { Draft }
import ./segments/segment { as_list, spans_of }
import ./segments/segmenter { Segmenter }
import ./segments/span { Spacing, Verdict }
import ./segments/tally
import ./settings { Plan }

pub type Settings = settings.Settings
pub type Setting = settings.Setting
pub type BadSetting = settings.BadSetting
pub type BandStrength = tally.BandStrength
pub type Segment = segment.Segment

// A segment that isn't complete. Its start and onset are final, and its offset can only grow.
pub data Ongoing { start: Int, onset: Int, offset: Int }

pub type BadReadings =
  | partial_frame     // The number of readings isn't a multiple of the number of bands.
  | not_a_power(Int)  // The reading at this index is negative, infinite or NaN.
  | stream_too_long   // A sample's position wouldn't fit in an Int.

BadReadings is Shown {
  fn text(self) -> Text {
    match self {
      :partial_frame => "the readings end partway through a frame"
      :not_a_power(at) => "reading {at} is negative or isn't finite; pass powers and not decibels"
      :stream_too_long => "the stream has more samples than an Int can count"
    }
  }
}

pub type BadSkip = negative | stream_too_long

BadSkip is Shown {
  fn text(self) -> Text {
    match self {
      :negative => "the number of frames to skip can't be negative"
      :stream_too_long => BadReadings.stream_too_long.text()
    }
  }
}

// It's unique so that a stream can't be continued after it's finished.
pub unique type Detector { plan: Plan, bands: Bands, segmenter: Segmenter }
  where bands.all.size == plan.bands
  claim @segmenter.cutter.spacing == @plan.spacing and @segmenter.margin == @plan.tuning.margin
  claim @bands.waiting == min(@bands.pushed, @plan.tuning.smoothing - 1)
  claim @bands.pushed * @plan.spacing.hop <= Int.max_value()
  claim @bands.tuning == @plan.tuning
  claim are_in_step(@bands, @segmenter)

pub fn Detector.new(chosen: Settings) -> Detector fails BadSetting {
  claim if chosen.are_sensible() { succeeds }
  claim if succeeds { result.segments().size == 0 and result.samples_pushed() == 0 }
  claim if succeeds {
    result.band_count() == chosen.bands
      and chosen.is_met_by(result.spacing())
      and chosen.is_tuned_by(result.tuning())
      and result.zero_is_lost() == chosen.zero_is_lost
  }

  claim if succeeds {
    every band in 0..chosen.bands { result.powers(band).size == 0 }
  }

  plan = chosen.plan()
  Detector {
    plan,
    bands: Bands.new(plan.bands, plan.tuning),
    segmenter: Segmenter.new(plan.spacing, plan.tuning.margin),
  }
}

// Takes any number of whole frames, one after another, each with a linear power for every band.
// Returns the segments that they complete. If it fails, it has taken none of them.
pub fn Detector.push(edit self, readings: [F64]) -> List<Segment> fails BadReadings {
  spec frames = readings.size / (old self).band_count()
  spec samples = (old self).samples_pushed() + frames * (old self).spacing().hop

  claim succeeds
    == (readings.size % @band_count() == 0
      and (every power in readings { power >= 0.0 and power.is_finite() })
      and samples <= Int.max_value())

  claim if fails { identical(self, old self) }
  claim @spacing() == (old self).spacing() and @band_count() == (old self).band_count()
  claim if succeeds {
    identical(@segments(), (old self).segments() + result) and @samples_pushed() == samples
  }

  // Each segment's activity and bands are those of the evidence.
  claim if succeeds {
    every segment in result {
      fits(segment.onset, segment.offset, @verdicts(), @spacing())
        and has_its_bands(segment, @segmenter.frames, @spacing().hop)
    }
  }

  // What was ongoing is the next segment to be returned.
  claim if succeeds and (old self).ongoing() is some(was) { was.is_continued(result, @ongoing()) }

  // Each band is given its own readings.
  claim @tuning() == (old self).tuning() and @zero_is_lost() == (old self).zero_is_lost()
  claim if succeeds {
    every band in 0..@band_count() {
      identical(
        @powers(band),
        (old self).powers(band) + column(readings, @band_count(), band, @zero_is_lost()),
      )
    }
  }

  // A sample that was given up is never asked for.
  claim @keep_from() >= (old self).keep_from()
  claim if succeeds {
    every segment in result { segment.start >= (old self).keep_from() }
  }

  if @problem_with(readings) is some(problem) { fail problem }

  var segments = List<Segment>()
  for frame in 0..readings.size / @plan.bands {
    invariant @plan == old @plan and @bands.pushed == old @bands.pushed + frame
    invariant @bands.all.size == @plan.bands and @segmenter.cutter.spacing == @plan.spacing
    invariant samples <= Int.max_value()
    invariant @bands.waiting == min(@bands.pushed, @plan.tuning.smoothing - 1)
    invariant @bands.tuning == @plan.tuning
    invariant are_in_step(@bands, @segmenter)
    invariant identical(@segmenter.segments, (old self).segments() + segments)
    invariant if old @segmenter.cutter.open is some(was) {
      was.is_continued(spans_of(segments), @segmenter.cutter.open)
    }

    invariant every at, band in @bands.all {
      identical(
        band.powers(),
        (old self).powers(at) + column(readings, @plan.bands, at, @plan.zero_is_lost)[..frame],
      )
    }

    spec earlier = @bands
    @bands.add(readings[frame * @plan.bands..(frame + 1) * @plan.bands], @plan.zero_is_lost)
    proof in_step_after_adding(@bands, earlier, @segmenter)
    prove @bands.pushed * @plan.spacing.hop <= samples
    if @bands.waiting == @plan.tuning.smoothing {
      if cut_oldest(edit @bands, edit @segmenter) is some(segment) { segments.push(segment) }
    }
  }

  segments
}

// Passes over frames in which every band was lost, and returns the segments that this completes.
// They keep their sample positions. A huge skip takes no longer than one of `smoothing` frames.
pub fn Detector.skip(edit self, frames: Int) -> List<Segment> fails BadSkip {
  spec samples = (old self).samples_pushed() + frames * (old self).spacing().hop

  claim succeeds == (frames >= 0 and samples <= Int.max_value())
  claim if fails or frames == 0 { identical(self, old self) }
  claim @spacing() == (old self).spacing() and @band_count() == (old self).band_count()
  claim if succeeds {
    identical(@segments(), (old self).segments() + result) and @samples_pushed() == samples
  }

  // It leaves each band's noise as it was, or else forgets it.
  claim every band in 0..@band_count() {
    @noise_db(band) is none or identical(@noise_db(band), (old self).noise_db(band))
  }

  // The rest is as for a push.
  claim if succeeds {
    every segment in result {
      fits(segment.onset, segment.offset, @verdicts(), @spacing())
        and has_its_bands(segment, @segmenter.frames, @spacing().hop)
    }
  }

  claim if succeeds and (old self).ongoing() is some(was) { was.is_continued(result, @ongoing()) }
  claim @tuning() == (old self).tuning() and @zero_is_lost() == (old self).zero_is_lost()
  claim if succeeds {
    every band in 0..@band_count() {
      identical(@powers(band), (old self).powers(band) + repeated(none, frames))
    }
  }

  claim @keep_from() >= (old self).keep_from()
  claim if succeeds {
    every segment in result { segment.start >= (old self).keep_from() }
  }

  if frames < 0 { fail :negative }
  if not @has_room_for(frames) { fail :stream_too_long }
  if frames == 0 { return [] }

  // A lost frame completes no average, so the waiting frames that fall due can be judged at once.
  due = max(@bands.waiting + frames - (@plan.tuning.smoothing - 1), 0)
  early = min(due, @bands.waiting)
  var segments = cut_waiting(edit @bands, edit @segmenter, early)
  spec earlier = @bands
  @bands.skip(frames)
  spec before = @segmenter
  if due > early and @segmenter.skip(due - early) is some(segment) { segments.push(segment) }
  proof in_step_after_skipping(@bands, earlier, frames, @segmenter, before, due - early)
  prove @segmenter.has_returned(segments, old @segmenter)
  segments
}

// Ends the stream, and returns the segments that are left.
pub fn Detector.finish(take self) -> List<Segment> {
  spec all = (old self).segments() + result

  claim are_apart(spans_of(all), (old self).spacing().gap)
  claim are_padded(
    spans_of(all),
    (old self).spacing(),
    (old self).samples_pushed(),
    (old self).lost(),
  )
  claim are_marked(spans_of(all), (old self).lost())
  claim (old self).has_segments(all)
  claim are_true_to(all, (old self).recording(), (old self).tuning(), (old self).spacing())
  claim if (old self).ongoing() is some(was) { was.is_continued(result, none) }
  claim every segment in result { segment.start >= (old self).keep_from() }

  // A recorder is never asked to begin or end a clip with audio that it doesn't have.
  claim every segment in all {
    not is_lost((old self).lost(), segment.start)
      and not is_lost((old self).lost(), segment.end - 1)
  }

  var segments = cut_waiting(edit @bands, edit @segmenter, @bands.waiting)
  spec judged = Judged { frames: @segmenter.frames }
  if @segmenter.finish() is some(segment) { segments.push(segment) }
  prove (old self).has_segments_by(judged, (old self).segments() + segments)
  proof follow_readings(
    (old self).segments() + segments,
    judged.frames,
    (old self).lost(),
    old @bands.all,
    old @plan.spacing,
    old @plan.tuning,
  )
  segments
}

// No segment that's still to come has a sample before this, so a recorder can drop those.
pub fn Detector.keep_from(self) -> Int { @segmenter.cutter.keep_from() }

// The next segment, if it has begun and is long enough to keep. A recorder can save its samples up
// to the offset at once, and needn't hold all of a long one in memory.
pub fn Detector.ongoing(self) -> Ongoing? {
  // With those that were returned, it accounts for every frame that has been judged.
  claim every frame, verdict in @verdicts() {
    if verdict == :strong {
      (any segment in @segments() { holds(segment.onset, segment.offset, frame, @spacing().hop) })
        or result is some(now) and holds(now.onset, now.offset, frame, @spacing().hop)
        or ends_too_soon(frame, @verdicts(), @spacing())
    }
  }

  claim if result is some(now) { fits(now.onset, now.offset, @verdicts(), @spacing()) }
  claim if result is some(now) { now.offset - now.onset >= @spacing().shortest_activity }

  // A segment is returned as soon as its gap and its tail have passed, and been judged. It waits
  // longer only for activity that began in its tail, and may yet turn out to be long enough.
  claim if result is some(now) {
    judged = @samples_pushed() - (@tuning().smoothing - 1) * @spacing().hop
    judged - now.offset < max(@spacing().gap, @spacing().tail)
      or any frame, verdict in @verdicts() {
        onset = frame * @spacing().hop
        verdict == :strong
          and @spacing().gap <= onset - now.offset < @spacing().tail
          and ends_too_soon(frame, @verdicts(), @spacing())
          and judged - onset < @spacing().shortest_activity + @spacing().gap
      }
  }

  Draft { start, onset, offset, .. } = try @segmenter.cutter.open
  Ongoing { start, onset, offset }
}

// A band's mean noise, in decibels above a reading of 1. It's none until the band has had
// `smoothing` real readings, since the stream began or it forgot its noise.
pub fn Detector.noise_db(self, band: Int) -> F64? {
  require 0 <= band < @band_count()

  spec kept = remembered(@powers(band), @tuning().hold)

  claim (result is none) == (kept.size < @tuning().smoothing)
  claim if result is some(db) {
    any noise: Int {
      db == decibels(noise) and is_noise_of(noise, kept, @tuning())
    }
  }

  decibels(try @bands.all[band].tracker.noise())
}

pub fn Detector.band_count(self) -> Int { @bands.all.size }

// Finds the segments of a whole recording, whose readings are laid out as for `Detector.push`.
pub fn detect(chosen: Settings, readings: [F64]) -> List<Segment> fails BadSetting | BadReadings {
  claim if chosen.are_sensible() {
    succeeds
      == (readings.size % chosen.bands == 0
        and (every power in readings { power >= 0.0 and power.is_finite() })
        and readings.size / chosen.bands * chosen.hop <= Int.max_value())
  }

  claim if succeeds {
    lost = lost_in(columns(readings, chosen), readings.size / chosen.bands, chosen.hop)
    are_marked(spans_of(result), lost) and any spacing: Spacing {
      chosen.is_met_by(spacing)
        and are_apart(spans_of(result), spacing.gap)
        and are_long_enough(spans_of(result), spacing)
        and are_padded(spans_of(result), spacing, readings.size / chosen.bands * chosen.hop, lost)
    }
  }

  claim if succeeds { are_true_under(result, columns(readings, chosen), chosen) }

  var detector = Detector.new(chosen)
  segments = detector.push(readings)
  prove identical(detector.recording(), columns(readings, chosen))
  segments + detector.finish()
}

// Judges this many of the frames that are waiting, and returns the segments that they complete.
fn cut_waiting(edit bands: Bands, edit segmenter: Segmenter, count: Int) -> List<Segment> {
  require 0 <= count <= bands.waiting and segmenter.cutter.has_room_for(count)

  claim if are_in_step(old bands, old segmenter) { are_in_step(bands, segmenter) }
  claim bands.has_judged(count, old bands) and segmenter.has_returned(result, old segmenter)

  var segments = List<Segment>()
  for done in 0..count {
    invariant if are_in_step(old bands, old segmenter) { are_in_step(bands, segmenter) }
    invariant bands.has_judged(done, old bands) and segmenter.has_returned(segments, old segmenter)
    invariant segmenter.frames.size == old segmenter.frames.size + done

    prove segmenter.cutter.position
      == old segmenter.cutter.position + done * segmenter.cutter.spacing.hop
    if cut_oldest(edit bands, edit segmenter) is some(segment) { segments.push(segment) }
  }

  segments
}

// Judges the oldest frame that's waiting, and returns the segment that this completes, if any.
fn cut_oldest(edit bands: Bands, edit segmenter: Segmenter) -> Segment? {
  require bands.waiting > 0 and segmenter.cutter.has_room_for(1)

  claim if are_in_step(old bands, old segmenter) { are_in_step(bands, segmenter) }
  claim bands.has_judged(1, old bands) and segmenter.has_returned(as_list(result), old segmenter)
  claim segmenter.frames.size == old segmenter.frames.size + 1

  is_hole = bands.is_oldest_lost()
  frame = bands.judge_oldest()
  proof in_step_after_judging(bands, old bands, segmenter, frame, is_hole)
  if is_hole { segmenter.skip(1) } else { segmenter.step(frame) }
}

fn Detector.problem_with(self, readings: [F64]) -> BadReadings? {
  if readings.size % @plan.bands != 0 { return :partial_frame }
  if readings.find_where(power => not is_power(power)) is some(at) { return :not_a_power(at) }
  if @has_room_for(readings.size / @plan.bands) { none } else { :stream_too_long }
}

// Whether an Int could count the samples, with this many more frames.
fn Detector.has_room_for(self, frames: Int) -> Bool {
  @bands.pushed.checked_add(frames)?.checked_mul(@plan.spacing.hop) is not none
}

fn is_power(reading: F64) -> Bool { reading >= 0.0 and reading.is_finite() }
