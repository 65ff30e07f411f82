// Judges each of one band's readings against that band's background.
//
// Averaging a few readings steadies the noise, but it also smears the edges of a sound. So a
// reading counts only as far as both it and some average that includes it stand out. That keeps the
// edges sharp, and means that a reading waits until the last such average is known.
import ./background { Background, Tuning }
import ./level { Level, Rise, level_of, silence }
import ./roughness

// How far a reading is above the threshold, and above the noise, in hundredths of a decibel.
pub data Evidence { excess: Rise, strength: Rise } where excess >= 1

// The bands that stood out in one frame, by their numbers.
pub type Frame = List<(Int, Evidence)>

// What was known when a reading came in. It's judged by this and not by a later background, which
// may have fallen since.
type Surroundings { smoothed: Level, noise: Int, threshold: Int }

// The first few readings come before there's a whole average, so they have no surroundings.
type Reading { power: F64, surroundings: Surroundings? = none }

pub type Band {
  tuning: Tuning,
  waiting: Deque<Reading> = Deque(),
  background: Background? = none,
  last_power: F64 = 0.0,
}

pub fn Band.new(tuning: Tuning) -> Band { Band { tuning } }

// Takes the next reading. Once `smoothing` of them are waiting, the oldest has to be judged before
// another is added.
pub fn Band.add(edit self, power: F64) {
  require @waiting.size < @tuning.smoothing

  @waiting.push_back(Reading { power })
  previous = replace(edit @last_power, power)
  if @waiting.size < @tuning.smoothing { return }

  smoothed = level_of(mean_power(@waiting))
  if edit @background is some(background) {
    background.add(smoothed, roughness.jitter(previous, power))
  } else {
    @background = Background.new(@tuning, smoothed)
  }

  @waiting[@waiting.size - 1].surroundings = @background.map(background => Surroundings {
    smoothed,
    noise: background.noise(),
    threshold: background.threshold(),
  })
}

// A running sum would be quicker, but one huge reading would leave its rounding error in it.
fn mean_power(readings: Deque<Reading>) -> F64 {
  count = F64(readings.size)
  total = total_power(readings, 1.0)

  // Dividing first would round the smallest powers away, so that's only for a total that overflows.
  if total.is_finite() { return total / count }
  min(total_power(readings, 1.0 / count), F64.max_value())
}

fn total_power(readings: Deque<Reading>, weight: F64) -> F64 {
  var total = 0.0
  for reading in readings { total += reading.power * weight }
  total
}

// Removes the oldest reading that's waiting, and returns none unless it stands out.
pub fn Band.judge_oldest(edit self) -> Evidence? {
  require not @waiting.is_empty()

  // Each waiting reading ends an average that includes the oldest.
  var support: Level = silence
  for reading in @waiting {
    if reading.surroundings is some(then) { support = max(support, then.smoothed) }
  }

  oldest = @waiting.pop_front() else never
  then = try oldest.surroundings
  if support <= then.threshold { return none }
  level = min(support, level_of(oldest.power))
  if level <= then.threshold { return none }
  Evidence { excess: level - then.threshold, strength: level - then.noise }
}

// The noise's mean level, once there's been a whole average.
pub fn Band.noise(self) -> Int? { @background.map(background => background.noise()) }
