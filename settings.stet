// What a caller chooses, and how that's turned into counts of samples and frames.
import ./noise/floor { windows }
import ./noise/level { Rise }
import ./noise/tuning { Averaging, Tuning }
import ./segments/span { Spacing }

pub data Settings {
  // How many readings each frame has. With several channels, count every band of every channel.
  bands: Int,

  // Samples in a second.
  sample_rate: Int,

  // Samples in a frame. Frame n stands for the samples from n * hop up to (n + 1) * hop.
  hop: Int,

  // A pause that's shorter than this never splits a segment, and any other does.
  gap: Duration = 300ms,

  // How much is kept before the activity, and after it.
  lead_in: Duration = 100ms,
  tail: Duration = 200ms,

  // A lasting rise has become background by this long after it levels off. So has an unbroken
  // sound, for which you can count on three quarters of what's left after `smoothing + 7` frames.
  absorb_time: Duration = 10s,

  // How many frames are averaged. More finds fainter sounds in rough noise, and fewer finds shorter
  // ones. A pause that's shorter than this is no break in a sound.
  smoothing: Int = 8,

  // How far a band has to be above the top of its noise to count as evidence. A segment starts when
  // the bands' evidence adds up to this much again.
  margin_db: F64 = 2.0,

  // Whether a reading of 0 means that the band's input was lost. Otherwise it's real silence.
  zero_is_lost: Bool = false,

  // A band that's lost for this long without a break forgets its noise. With none, it's the absorb
  // time.
  hold_time: Duration? = none,

  // A segment is left out if it's shorter than this from its onset to its offset, however loud.
  shortest_activity: Duration = 0s,
}

pub type Setting =
  | bands
  | sample_rate
  | hop
  | gap
  | lead_in
  | tail
  | absorb_time
  | smoothing
  | margin_db
  | hold_time
  | shortest_activity

pub type BadSetting = too_small(Setting) | too_large(Setting) | not_a_number(Setting)

BadSetting is Shown {
  fn text(self) -> Text {
    match self {
      :too_small(:absorb_time) => "absorb_time must be at least smoothing + {windows - 1} frames"
      :too_small(:margin_db) => "margin_db must be at least 0.01"
      :too_small(:gap | :lead_in | :tail | :hold_time | :shortest_activity) =>
        "{@setting().name} can't be negative"
      :too_small(setting) => "{setting.name} must be at least 1"
      :too_large(setting) => "{setting.name} is too large"
      :not_a_number(setting) => "{setting.name} isn't a number"
    }
  }
}

pub fn BadSetting.setting(self) -> Setting {
  match self {
    :too_small(setting) | :too_large(setting) | :not_a_number(setting) => setting
  }
}

internal data Plan { bands: Int, zero_is_lost: Bool, spacing: Spacing, tuning: Tuning }
  where bands >= 1

internal fn Settings.plan(self) -> Plan fails BadSetting {
  claim if succeeds { result.bands == @bands and @is_met_by(result.spacing) }
  claim if succeeds {
    @is_tuned_by(result.tuning) and result.zero_is_lost == @zero_is_lost
  }

  claim if @are_sensible() { succeeds }

  if @bands < 1 { fail :too_small(:bands) }
  if @sample_rate < 1 { fail :too_small(:sample_rate) }
  if @hop < 1 { fail :too_small(:hop) }
  if @smoothing < 1 { fail :too_small(:smoothing) }

  spacing = Spacing {
    hop: @hop,
    gap: max(@samples_in(:gap, @gap, :ceiling), 1),
    lead_in: @samples_in(:lead_in, @lead_in, :ceiling),
    tail: @samples_in(:tail, @tail, :ceiling),
    shortest_activity: @samples_in(:shortest_activity, @shortest_activity, :ceiling),
  }

  absorb_frames = @samples_in(:absorb_time, @absorb_time, :floor) / @hop
  stagger = (absorb_frames - (@smoothing - 1)) / windows
  if stagger < 1 { fail :too_small(:absorb_time) }

  Plan {
    bands: @bands,
    zero_is_lost: @zero_is_lost,
    spacing,
    tuning: Tuning {
      smoothing: @smoothing,
      stagger,
      margin: @margin(),
      hold: @frames_under(:hold_time, @hold_time else @absorb_time),
      bridge: @frames_under(:gap, @gap),
    },
  }
}

fn Settings.samples_in(self, setting: Setting, time: Duration, rounding: Round) -> Int
    fails BadSetting {
  if time < 0s { fail :too_small(setting) }
  time.micros().mul_div(@sample_rate, 1_000_000, rounding) else fail :too_large(setting)
}

// The most frames that last less than this time, or 0 if even one lasts that long.
fn Settings.frames_under(self, setting: Setting, time: Duration) -> Int fails BadSetting {
  require @sample_rate >= 1 and @hop >= 1

  claim if succeeds { @is_just_under(time, result) }

  if time < 0s { fail :too_small(setting) }
  samples = max(i128(time.micros()) * @sample_rate - 1, 0) / 1_000_000
  (Int.of(samples) else fail :too_large(setting)) / @hop
}

fn Settings.margin(self) -> Rise fails BadSetting {
  claim if 0.01 <= @margin_db <= 6000.0 { succeeds }

  if @margin_db.is_nan() { fail :not_a_number(:margin_db) }

  // With no margin, a rounding error in a steady background would be activity.
  if @margin_db < 0.01 { fail :too_small(:margin_db) }
  prove if @margin_db <= 6000.0 { 0.0 <= (@margin_db * 100.0).round() <= 600_002.0 }
  hundredths = (@margin_db * 100.0).round().to_int() else fail :too_large(:margin_db)
  Rise.of(hundredths) else fail :too_large(:margin_db)
}

internal spec fn Settings.are_sensible(self) -> Bool {
  @bands >= 1
    and @sample_rate >= 1
    and @hop >= 1
    and @smoothing >= 1
    and (every time in [
      @gap,
      @lead_in,
      @tail,
      @absorb_time,
      @hold_time else @absorb_time,
      @shortest_activity,
    ] {
      0 <= time.micros() * @sample_rate <= Int.max_value() * 1_000_000
    })
    and (@smoothing + 7) * @hop * 1_000_000 <= @absorb_time.micros() * @sample_rate
    and 0.01 <= @margin_db <= 6000.0
}

internal spec fn Settings.is_met_by(self, spacing: Spacing) -> Bool {
  spacing.hop == @hop
    and @sample_rate >= 1
    and is_rounded_up(spacing.lead_in, @lead_in, @sample_rate)
    and is_rounded_up(spacing.tail, @tail, @sample_rate)
    and is_rounded_up(spacing.shortest_activity, @shortest_activity, @sample_rate)
    and if @gap == 0s { spacing.gap == 1 } else { is_rounded_up(spacing.gap, @gap, @sample_rate) }
}

// There's time for a rise to fill an average, and then for such averages to fill a window. The
// stagger is the longest that allows that.
internal spec fn Settings.is_tuned_by(self, tuning: Tuning) -> Bool {
  frames = tuning.smoothing - 1 + windows * tuning.stagger
  time = @absorb_time.micros() * @sample_rate
  @is_averaged_by(tuning.averaging())
    and frames * @hop * 1_000_000 <= time < (frames + windows) * @hop * 1_000_000
    and tuning.margin >= 1
    and (@margin_db * 100.0).round().to_int() == tuning.margin
}

internal spec fn Settings.is_averaged_by(self, averaging: Averaging) -> Bool {
  averaging.smoothing == @smoothing
    and @is_just_under(@hold_time else @absorb_time, averaging.hold)
    and @is_just_under(@gap, averaging.bridge)
}

// A loss of one more frame than this is the shortest that lasts that long.
spec fn Settings.is_just_under(self, duration: Duration, frames: Int) -> Bool {
  time = duration.micros() * @sample_rate
  (frames == 0 or 0 < frames and frames * @hop * 1_000_000 < time)
    and time <= (frames + 1) * @hop * 1_000_000
}

// Whether this is the fewest samples that last at least that long.
internal spec fn is_rounded_up(samples: Int, time: Duration, sample_rate: Int) -> Bool {
  (samples - 1) * 1_000_000 < time.micros() * sample_rate <= samples * 1_000_000
}
