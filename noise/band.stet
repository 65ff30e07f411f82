// Judges each of one band's readings against that band's background.
//
// Averaging a few readings steadies the noise, but it also smears the edges of a sound. So a
// reading counts only as far as both it and some average that includes it stand out. That keeps the
// edges sharp, and means that a reading waits until the last such average is known.
import ./background { Background, Tuning, is_near_floor, widest_allowance_for }
import ./floor { windows }
import ./level { Level, Rise, level_of, silence }
import ./roughness

// How far a reading is above the threshold, and above the noise, in hundredths of a decibel.
pub data Evidence { excess: Rise, strength: Rise } where excess >= 1

// The bands that stood out in one frame, by their numbers.
pub type Frame = List<(Int, Evidence)>

// What was known when a reading came in. It's judged by this and not by a later background, which
// may have fallen since.
type Surroundings { smoothed: Level, noise: Int, threshold: Int }

// The first few readings come before there's a whole average, so they have no surroundings.
type Reading { power: F64, surroundings: Surroundings? = none }

pub type Band {
  pub readonly tuning: Tuning,
  waiting: Deque<Reading> = Deque(),
  background: Background? = none,
  last_power: F64 = 0.0,
  has_ended: Bool = false,  // A reading has been judged early, as the last few of a stream are.

  // Every reading so far, and the level of each run of `smoothing` of them, with its surroundings.
  pub readonly powers: ProofOnly<List<F64>> = proof_only([]),
  averages: ProofOnly<List<Level>> = proof_only([]),
  history: ProofOnly<List<Surroundings>> = proof_only([]),
}
  claim @averages.size == max(@powers.size - @tuning.smoothing + 1, 0)
    and @history.size == @averages.size
  claim every first, average in @averages {
    average == average_from(@powers, first, @tuning.smoothing)
  }
  claim every at, then in @history { is_true_to(then, @averages[..at + 1], @tuning) }
  claim if @background is some(background) {
    background.uses_tuning(@tuning)
      and background.floor.seen == @averages
      and @history.last() is some(then)
      and then.noise == background.noise()
  } else {
    @averages.size == 0
  }

  claim @waiting.size <= min(@powers.size, @tuning.smoothing)
  claim @has_ended == (@waiting.size < min(@powers.size, @tuning.smoothing - 1))
  claim every at, reading in @waiting.items() {
    frame = @powers.size - @waiting.size + at
    identical(reading.power, @powers[frame])
      and reading.surroundings == @history.get(frame - @tuning.smoothing + 1)
  }

pub fn Band.new(tuning: Tuning) -> Band {
  claim result.tuning == tuning and result.powers.size == 0

  Band { tuning }
}

// Takes the next reading. Once `smoothing` of them are waiting, the oldest has to be judged before
// another is added.
pub fn Band.add(edit self, power: F64) {
  require @waiting.size < @tuning.smoothing and not @has_ended

  claim @has_added(power, old self)

  @waiting.push_back(Reading { power })
  @powers = proof_only(@powers + [power])
  previous = replace(edit @last_power, power)
  if @waiting.size < @tuning.smoothing { return }

  smoothed = level_of(mean_power(@waiting))
  if edit @background is some(known) {
    known.add(smoothed, roughness.jitter(previous, power))
  } else {
    @background = Background.new(@tuning, smoothed)
  }

  background = @background else never
  now = Surroundings { smoothed, noise: background.noise(), threshold: background.threshold() }
  @waiting[@waiting.size - 1].surroundings = now
  @averages = proof_only(@averages + [smoothed])
  @history = proof_only(@history + [now])
}

// A running sum would be quicker, but one huge reading would leave its rounding error in it.
fn mean_power(readings: Deque<Reading>) -> F64 {
  claim identical(result, mean_of(readings.items().map(reading => reading.power)))

  share = 1.0 / F64(readings.size)
  total = total_power(readings, 1.0)

  // Scaling first would round the smallest powers away, so that's only for a total that overflows.
  if total.is_finite() { return total * share }
  min(total_power(readings, share), F64.max_value())
}

fn total_power(readings: Deque<Reading>, weight: F64) -> F64 {
  spec powers = readings.items().map(reading => reading.power)

  claim identical(result, total_of(powers, weight))

  var total = 0.0
  for reading in readings { total += reading.power * weight }
  total
}

// Removes the oldest reading that's waiting, and returns none unless it stands out.
pub fn Band.judge_oldest(edit self) -> Evidence? {
  require not @waiting.is_empty()

  claim @has_judged_one(old self)
  claim result == (old self).evidence_at(old @powers.size - old @waiting.size)

  // Each waiting reading ends an average that includes the oldest.
  spec first = @powers.size - @waiting.size - @tuning.smoothing + 1
  var support: Level = silence
  for done, reading in @waiting {
    invariant if first >= 0 { support == highest(@averages, first, first + done) }

    if reading.surroundings is some(then) { support = max(support, then.smoothed) }
  }

  @has_ended = @waiting.size < @tuning.smoothing
  oldest = @waiting.pop_front() else never
  then = try oldest.surroundings
  if support <= then.threshold { return none }
  level = min(support, level_of(oldest.power))
  if level <= then.threshold { return none }
  Evidence { excess: level - then.threshold, strength: level - then.noise }
}

// The noise's mean level, once there's been a whole average.
pub fn Band.noise(self) -> Int? {
  claim (result is none) == (@powers.size < @tuning.smoothing)
  claim if result is some(noise) { is_noise_of(noise, @powers, @tuning) }

  @background.map(background => background.noise())
}

pub spec fn Band.waiting_count(self) -> Int { @waiting.size }

// How a frame is judged. For one that's still waiting, it's how it would be if the stream ended
// here.
pub spec fn Band.evidence_at(self, frame: Int) -> Evidence? {
  claim if result is some(evidence) {
    is_above_floor(@powers, frame, @tuning) and evidence.strength > @tuning.margin
  }

  claim if is_loud(@powers, frame, @tuning) {
    result is some(evidence) and evidence.excess >= @tuning.margin
  }

  first = frame - @tuning.smoothing + 1
  then = try @history.get(first)
  level = min(highest(@averages, first, frame + 1), level_of(@powers[frame]))
  if level <= then.threshold { return none }
  Evidence { excess: level - then.threshold, strength: level - then.noise }
}

spec fn highest(levels: [Level], from: Int, to: Int) -> Level {
  claim every at in max(from, 0)..min(to, levels.size) { levels[at] <= result }
  claim result == silence or any at in max(from, 0)..min(to, levels.size) { levels[at] == result }
  decreases max(to - from, 0)

  if to <= from { return silence }
  max(highest(levels, from, to - 1), levels.get(to - 1) else silence)
}

// The reading, and an average that includes it, are more than the margin above one of the averages
// in the longest window.
pub spec fn is_above_floor(powers: [F64], frame: Int, tuning: Tuning) -> Bool {
  rises_by(powers, frame, tuning.smoothing, tuning.margin + 1, windows * tuning.stagger)
}

// The same, by enough to start a segment however rough the noise, and within the shortest window.
pub spec fn is_loud(powers: [F64], frame: Int, tuning: Tuning) -> Bool {
  rise = widest_allowance_for(tuning.smoothing) + 2 * tuning.margin
  tuning.margin >= 1
    and rises_by(powers, frame, tuning.smoothing, rise, (windows - 1) * tuning.stagger + 1)
}

// The frame's reading, and an average that includes it, are both this far above one of the last
// `count` averages that were complete when it came in.
pub spec fn rises_by(powers: [F64], frame: Int, smoothing: Int, rise: Int, count: Int) -> Bool {
  latest = frame - smoothing + 1
  0 <= frame < powers.size and any earlier in max(latest - count + 1, 0)..latest + 1 {
    least = average_from(powers, earlier, smoothing) + rise
    level_of(powers[frame]) >= least
      and any around in latest..min(frame, powers.size - smoothing) + 1 {
        average_from(powers, around, smoothing) >= least
      }
  }
}

// A frame's evidence is final once every average that includes it is known.
pub spec fn Band.has_added(self, power: F64, earlier: Band) -> Bool {
  @tuning == earlier.tuning
    and identical(@powers, earlier.powers + [power])
    and @waiting.size == earlier.waiting.size + 1
    and every frame in 0..@powers.size - @tuning.smoothing {
      @evidence_at(frame) == earlier.evidence_at(frame)
    }
}

pub spec fn Band.has_judged_one(self, earlier: Band) -> Bool {
  @tuning == earlier.tuning
    and identical(@powers, earlier.powers)
    and @waiting.size == earlier.waiting.size - 1
    and every frame in 0..@powers.size { @evidence_at(frame) == earlier.evidence_at(frame) }
}

// The noise is at least one of the band's recent averages, and never far above any.
pub spec fn is_noise_of(noise: Int, powers: [F64], tuning: Tuning) -> Bool {
  is_near_floor(
    noise,
    averages_of(powers, tuning.smoothing),
    tuning.stagger,
    widest_allowance_for(tuning.smoothing),
  )
}

spec fn averages_of(powers: [F64], smoothing: Int) -> [Level] {
  range_list(0, max(powers.size - smoothing + 1, 0))
    .map(first => average_from(powers, first, smoothing))
}

spec fn is_true_to(then: Surroundings, averages: [Level], tuning: Tuning) -> Bool {
  allowance = widest_allowance_for(tuning.smoothing)
  averages.last() == then.smoothed
    and is_near_floor(then.noise, averages, tuning.stagger, allowance)
    and is_near_floor(then.threshold - tuning.margin, averages, tuning.stagger, allowance)
    and then.threshold >= then.noise + tuning.margin
}

// The level of the mean of `count` readings.
spec fn average_from(powers: [F64], first: Int, count: Int) -> Level {
  if 0 <= first <= first + count <= powers.size {
    level_of(mean_of(powers[first..first + count]))
  } else {
    silence
  }
}

spec fn mean_of(powers: [F64]) -> F64 {
  share = 1.0 / F64(min(powers.size, Int.max_value()))
  total = total_of(powers, 1.0)
  if total.is_finite() { total * share } else { min(total_of(powers, share), F64.max_value()) }
}

spec fn total_of(powers: [F64], weight: F64) -> F64 {
  last = powers.last() else return 0.0
  total_of(powers[..powers.size - 1], weight) + last * weight
}
