// Says what one band's noise is, and how high a level has to be to stand out from it.
//
// The Floor is the lowest recent level. The noise's mean is above that, and its peaks are higher
// still. How far is estimated in two ways, and each can come out too low, so the higher counts.
//
// 1. By jitter. The Roughness measures how much each reading differs from the one before, which
//    says how far their averages should roam. Sounds hardly disturb that.
// 2. By survey. The Survey measures how far the averages do roam. That's needed if one reading
//    resembles the next, so that the jitter is misleadingly small, or if the windows are so long
//    that the floor sinks far below the mean. Its Calm gives the estimate. But a faint sound can
//    pass for noise there, so its Ceiling limits that, and so does the Roughness.
//
// The result is never below the floor, or further above it than the widest allowance. That's what
// the proofs rely on. Where it lies in between was chosen by trials, and is only tested.
import ./floor { Floor, is_at_most_last, windows }
import ./level { Level, Rise }
import ./roughness { Roughness, greatest_deviation_for }
import ./survey { Survey }
import ./tuning { Tuning }

// These are in standard deviations, and were chosen by trials on Gaussian noise. They're the
// furthest that a floor sinks below the noise's mean, and how far its peaks rise above that.
const floor_to_mean = 6
const mean_to_peaks = 4

// In noise that rings, an average of more readings than this may be little steadier.
const steadiest_smoothing = 8

pub type Background {
  pub readonly floor: Floor,
  pub readonly margin: Rise,
  roughness: Roughness,
  survey: Survey,
  widest_allowance: Int,
} where widest_allowance >= 0
  claim @widest_allowance == widest_allowance_for(@roughness.smoothing)

pub fn Background.new(tuning: Tuning, first: Level) -> Background {
  claim result.floor.seen == [first]
  claim result.uses_tuning(tuning)

  Background {
    floor: Floor.new(tuning.stagger, first),
    margin: tuning.margin,
    roughness: Roughness.new(tuning.stagger, tuning.smoothing, first),
    survey: Survey.new(tuning.smoothing, first),
    widest_allowance: widest_allowance_for(tuning.smoothing),
  }
}

// Takes the band's next smoothed level, and the jitter of its newest reading.
pub fn Background.add(edit self, level: Level, jitter: F64) {
  claim @floor.seen == old @floor.seen + [level]
  claim @floor.stagger == old @floor.stagger and @margin == old @margin
  claim @roughness.smoothing == old @roughness.smoothing

  @floor.add(level)
  @roughness.add(level, jitter, @floor.level())
  @survey.advance(@floor.level())
  if @survey.is_sample_due() {
    @survey.add_sample(level, @estimate().peaks, @estimate_by_jitter().peaks)
  }
}

// The noise's mean level, and the level that its peaks reach.
pub data Estimate { noise: Int, peaks: Int }

pub fn Background.estimate(self) -> Estimate {
  spec allowance = widest_allowance_for(@roughness.smoothing)

  claim is_near_floor(result.noise, @floor.seen, @floor.stagger, allowance)
  claim is_near_floor(result.peaks, @floor.seen, @floor.stagger, allowance)
  claim result.peaks >= result.noise

  (one, other) = (@estimate_by_jitter(), @estimate_by_survey())
  Estimate { noise: max(one.noise, other.noise), peaks: max(one.peaks, other.peaks) }
}

fn Background.estimate_by_jitter(self) -> Estimate {
  // A floor is a minimum, so it's lower than the mean. The quietest stretch's mean is nearer, but
  // may have activity in it, so it counts only as far as the lulls explain.
  (floor, lull_deviation) = (@floor.level(), @roughness.lull_deviation())
  noise = @roughness.quietest.mean.clamp(floor, floor + floor_to_mean * lull_deviation)
  deviation = min(@roughness.quietest.deviation, @roughness.greatest_deviation)
  peaks = noise + mean_to_peaks * deviation

  // When a hum stops, the floor falls at once to noise that may be rougher than the quietest
  // stretch. So a level under that stretch's mean doesn't start a segment,
  unmeasured = @roughness.quietest.mean - 2 * @margin

  // unless the lulls show that the noise can't reach so high.
  highest = floor + (floor_to_mean + mean_to_peaks) * lull_deviation
  Estimate { noise, peaks: min(max(peaks, unmeasured), highest) }
}

// A faint sound is calm too, and could raise the peaks until they hid louder ones. So the mean
// can't pass the quietest stretch's, nothing can pass the ceiling, and this counts only as far as
// the lulls are rough.
fn Background.estimate_by_survey(self) -> Estimate {
  var highest = @floor.level() + @roughness.share_of(@widest_allowance)
  if @survey.ceiling.level is some(ceiling) { highest = min(highest, ceiling) }
  noise = @survey.calm.mean_up_to(min(@roughness.quietest.mean, highest))
  Estimate { noise, peaks: min(noise + @survey.calm.rise_to_peaks, highest) }
}

// The furthest above the floor that the noise's peaks are ever taken to be.
pub fn widest_allowance_for(smoothing: Int) -> Int {
  (floor_to_mean + mean_to_peaks) * greatest_deviation_for(min(smoothing, steadiest_smoothing))
}

pub spec fn Background.uses_tuning(self, tuning: Tuning) -> Bool {
  @floor.stagger == tuning.stagger
    and @margin == tuning.margin
    and @roughness.smoothing == tuning.smoothing
}

// The level is at least one of those in the longest window, so whatever has held for that long is
// background. And it's within the allowance of all those in the shortest, whatever the roughness.
pub spec fn is_near_floor(level: Int, seen: [Level], stagger: Int, allowance: Int) -> Bool {
  (any at in max(0, seen.size - windows * stagger)..seen.size { level >= seen[at] })
    and is_at_most_last(level - allowance, seen, (windows - 1) * stagger + 1)
}
