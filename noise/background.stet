// Says what one band's noise is, and how high a level has to be to stand out from it.
import ./floor { Floor, Stagger, windows }
import ./level { Level, Rise }
import ./roughness { Roughness }

// The smoothing is how many readings each level is the average of.
pub data Tuning { smoothing: Int, stagger: Stagger, margin: Rise } where smoothing >= 1

// These are in standard deviations, and were chosen by trials on Gaussian noise. They're the
// furthest that a floor sinks below the noise's mean, and how far its peaks rise above that.
const floor_to_mean = 6
const mean_to_peaks = 4

pub type Background { pub readonly floor: Floor, pub readonly margin: Rise, roughness: Roughness }

pub fn Background.new(tuning: Tuning, first: Level) -> Background {
  claim result.floor.seen == [first]
  claim result.floor.stagger == tuning.stagger and result.margin == tuning.margin

  Background {
    floor: Floor.new(tuning.stagger, first),
    margin: tuning.margin,
    roughness: Roughness.new(tuning.stagger, tuning.smoothing, first),
  }
}

// Takes the band's next smoothed level, and the jitter of its newest reading.
pub fn Background.add(edit self, level: Level, jitter: F64) {
  claim @floor.seen == old @floor.seen + [level]
  claim @floor.stagger == old @floor.stagger and @margin == old @margin

  @floor.add(level)
  @roughness.add(level, jitter)
}

// The noise's mean level. A floor is a minimum, so it's lower than that. The quietest stretch's
// mean is nearer, but may have activity in it, so it counts only as far as the scatter explains.
pub fn Background.noise(self) -> Int {
  floor = @floor.level()
  @roughness.quietest.mean.clamp(floor, floor + floor_to_mean * @deviation())
}

// Only a level above this is evidence of activity.
pub fn Background.threshold(self) -> Int {
  // A level that has held for a whole window, give or take the margin, is background.
  claim any at in max(0, @floor.seen.size - windows * @floor.stagger)..@floor.seen.size {
    result >= @floor.seen[at] + @margin
  }

  // Whatever the roughness has learned, a level that's far enough above a recent one stands out.
  claim every at in max(
    0,
    @floor.seen.size - (windows - 1) * @floor.stagger - 1,
  )..@floor.seen.size {
    result <= @floor.seen[at] + @widest_allowance() + @margin
  }

  claim result >= @noise() + @margin

  peaks = @noise() + mean_to_peaks * @deviation()

  // When a hum stops, the floor falls at once to noise whose roughness isn't known yet. So a level
  // under the quietest stretch's mean doesn't start a segment, unless no noise could be that rough.
  unmeasured = min(@roughness.quietest.mean - 2 * @margin, @floor.level() + @widest_allowance())
  max(peaks, unmeasured) + @margin
}

// The furthest above the floor that the noise's peaks are ever taken to be.
pub fn Background.widest_allowance(self) -> Int {
  (floor_to_mean + mean_to_peaks) * @roughness.greatest_deviation
}

fn Background.deviation(self) -> Rise {
  min(@roughness.quietest.deviation, @roughness.greatest_deviation)
}
