// Cuts a stream of power readings into the segments that stand above its noise.
//
// Each band's noise floor is followed through its recent minimums, so there's no threshold to set,
// and the readings can be in any unit.

pub module

import ./noise/band { Band, Frame }
import ./noise/level { decibels }
import ./segments/cutter { Open, Spacing, Span, are_apart, are_padded }
import ./segments/segmenter { Segmenter, spans_of }
import ./segments/tally
import ./settings { Plan }

pub type Settings = settings.Settings
pub type Setting = settings.Setting
pub type BadSetting = settings.BadSetting
pub type BandStrength = tally.BandStrength
pub type Segment = segmenter.Segment

// A segment that isn't complete. Its start and onset are final, and its offset can only grow.
pub data Ongoing { start: Int, onset: Int, offset: Int }

pub type BadReadings =
  | partial_frame     // The number of readings isn't a multiple of the number of bands.
  | not_a_power(Int)  // The reading at this index is negative, infinite or NaN.
  | stream_too_long   // A sample's position wouldn't fit in an Int.

BadReadings is Shown {
  fn text(self) -> Text {
    match self {
      :partial_frame => "the readings end partway through a frame"
      :not_a_power(at) => "reading {at} is negative or isn't finite; pass powers and not decibels"
      :stream_too_long => "the stream has more samples than an Int can count"
    }
  }
}

// It's unique so that a stream can't be continued after it's finished.
pub unique type Detector {
  plan: Plan,
  bands: List<Band>,
  segmenter: Segmenter,
  frames_pushed: Size = 0,
  frames_waiting: Size = 0,  // These have been pushed, but not yet judged.
} where bands.size == plan.bands
  claim @segmenter.cutter.spacing == @plan.spacing and @segmenter.margin == @plan.tuning.margin
  claim @segmenter.frames.size == @frames_pushed - @frames_waiting

pub fn Detector.new(chosen: Settings) -> Detector fails BadSetting {
  claim if succeeds { result.spans() == [] and result.samples_pushed() == 0 }
  claim if succeeds {
    result.band_count() == chosen.bands and chosen.is_met_by(result.spacing())
  }

  plan = chosen.plan()
  Detector {
    plan,
    bands: List.filled(plan.bands, Band.new(plan.tuning)),
    segmenter: Segmenter.new(plan.spacing, plan.tuning.margin),
  }
}

// Takes any number of whole frames, one after another, each with a linear power for every band.
// Returns the segments that they complete. If it fails, it has taken none of them.
pub fn Detector.push(edit self, readings: [F64]) -> List<Segment> fails BadReadings {
  spec frames = readings.size / (old self).band_count()
  spec samples = (old self).samples_pushed() + frames * (old self).spacing().hop

  claim succeeds
    == (readings.size % @band_count() == 0
      and (every power in readings { power >= 0.0 and power.is_finite() })
      and samples <= Int.max_value())

  claim if fails { identical(self, old self) }
  claim @spacing() == (old self).spacing() and @band_count() == (old self).band_count()
  claim if succeeds {
    @spans() == (old self).spans() + spans_of(result) and @samples_pushed() == samples
  }

  // A sample that was given up is never asked for.
  claim @keep_from() >= (old self).keep_from()
  claim if succeeds {
    every segment in result { segment.start >= (old self).keep_from() }
  }

  if @problem_with(readings) is some(problem) { fail problem }

  var segments = List<Segment>()
  for frame in 0..readings.size / @plan.bands {
    for at in 0..@bands.size { @bands[at].add(readings[frame * @plan.bands + at]) }
    @frames_pushed += 1
    @frames_waiting += 1
    if @frames_waiting == @plan.tuning.smoothing {
      @frames_waiting -= 1
      if @segmenter.step(judge_oldest(edit @bands)) is some(segment) { segments.push(segment) }
    }
  }

  segments
}

// Ends the stream, and returns the segments that are left.
pub fn Detector.finish(take self) -> List<Segment> {
  spec all = (old self).spans() + spans_of(result)

  claim are_apart(all, (old self).spacing().gap)
  claim are_padded(all, (old self).spacing(), (old self).samples_pushed())
  claim every segment in result { segment.start >= (old self).keep_from() }

  var segments = List<Segment>()
  for judged in 0..@frames_waiting {
    invariant @segmenter.cutter.spacing == old @plan.spacing
    invariant @segmenter.frames.size == old @segmenter.frames.size + judged
    invariant @segmenter.cutter.spans == (old self).spans() + spans_of(segments)
    invariant @segmenter.cutter.keep_from() >= (old self).keep_from()
    invariant every segment in segments { segment.start >= (old self).keep_from() }

    if @segmenter.step(judge_oldest(edit @bands)) is some(segment) { segments.push(segment) }
  }

  if @segmenter.finish() is some(segment) { segments.push(segment) }
  segments
}

// No segment that's still to come has a sample before this, so a recorder can drop those.
pub fn Detector.keep_from(self) -> Int { @segmenter.cutter.keep_from() }

// The next segment, if it has begun. A recorder can save its samples up to the offset at once, and
// needn't hold all of a long one in memory.
pub fn Detector.ongoing(self) -> Ongoing? {
  Open { start, onset, offset } = try @segmenter.cutter.open
  Ongoing { start, onset, offset }
}

// A band's mean noise, in decibels above a reading of 1. It's none until `smoothing` frames have
// been pushed.
pub fn Detector.noise_db(self, band: Int) -> F64? {
  require 0 <= band < @band_count()

  decibels(try @bands[band].noise())
}

pub fn Detector.band_count(self) -> Int { @bands.size }

// Finds the segments of a whole recording, whose readings are laid out as for `Detector.push`.
pub fn detect(chosen: Settings, readings: [F64]) -> List<Segment> fails BadSetting | BadReadings {
  claim if succeeds {
    any spacing: Spacing {
      chosen.is_met_by(spacing)
        and are_apart(spans_of(result), spacing.gap)
        and are_padded(spans_of(result), spacing, readings.size / chosen.bands * chosen.hop)
    }
  }

  var detector = Detector.new(chosen)
  segments = detector.push(readings)
  segments + detector.finish()
}

fn Detector.problem_with(self, readings: [F64]) -> BadReadings? {
  if readings.size % @plan.bands != 0 { return :partial_frame }
  if readings.find_where(power => not is_power(power)) is some(at) { return :not_a_power(at) }

  frames = @frames_pushed + readings.size / @plan.bands
  if frames.checked_mul(@plan.spacing.hop) is none { :stream_too_long } else { none }
}

fn is_power(reading: F64) -> Bool { reading >= 0.0 and reading.is_finite() }

// Judges the oldest frame that's waiting.
fn judge_oldest(edit bands: List<Band>) -> Frame {
  var standing_out = Frame()
  for at in 0..bands.size {
    if bands[at].judge_oldest() is some(evidence) { standing_out.push((at, evidence)) }
  }

  standing_out
}

// The claims above, and those in proved.stet, are written in these terms.

// The positions of every segment that has been returned.
internal spec fn Detector.spans(self) -> [Span] { @segmenter.cutter.spans }

internal spec fn Detector.spacing(self) -> Spacing { @plan.spacing }

internal spec fn Detector.samples_pushed(self) -> Int { @frames_pushed * @plan.spacing.hop }
