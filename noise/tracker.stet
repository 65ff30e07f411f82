// Averages one band's readings, and follows the background of those averages. It goes on as if lost
// readings had been cut out, unless there are so many in a row that it begins again.
import ./average { averages_of, mean_of, mean_power }
import ./background { Background, Estimate, is_near_floor, widest_allowance_for }
import ./level { Level, level_of, power_at }
import ./losses { all_lost, lost_at_end, remembered, remembered_after_loss }
import ./roughness
import ./tuning { Tuning }

// What was known when a reading came in. It's judged by this and not by a later background, which
// may have fallen since. Only a level above the threshold is evidence of activity.
pub data Surroundings {
  smoothed: Level,

  // If that average reaches back across a loss that's too long to bridge, the band is waking, and
  // this is the average without the help of any sound from before the loss.
  unaided: Level?,

  noise: Int,
  threshold: Int,
}

pub type Tracker {
  pub readonly tuning: Tuning,
  latest: Deque<F64> = Deque(),  // The readings that the next average will include.
  background: Background? = none,
  last_power: F64 = 0.0,
  hold_left: Int = 0,    // How many more readings it can lose before it forgets.
  bridge_left: Int = 0,  // How many more before the loss is too long to bridge.
  awake: Int = 0,        // How many readings it has had since such a loss, up to a whole average.

  // Every reading so far, with none for one that was lost.
  pub readonly powers: ProofOnly<List<F64?>> = proof_only([]),
} where hold_left >= 0 and bridge_left >= 0 and 0 <= awake <= tuning.smoothing
  claim @bridge_left == @tuning.bridge - lost_at_end(@powers) or @awake == 0
  claim @awake == min(remembered(@powers, @tuning.bridge).size, @tuning.smoothing)
  claim @hold_left == @tuning.hold - lost_at_end(@powers) or @kept().size == 0
  claim identical(@latest.items(), @kept()[max(@kept().size - @tuning.smoothing + 1, 0)..])
  claim if @background is some(background) {
    @kept().size >= @tuning.smoothing
      and background.uses_tuning(@tuning)
      and background.floor.seen == averages_of(@kept(), @tuning.smoothing)
  } else {
    @kept().size < @tuning.smoothing
  }

pub fn Tracker.new(tuning: Tuning) -> Tracker {
  claim result.tuning == tuning and result.powers.size == 0

  Tracker { tuning }
}

// Takes the next reading. The first few come before there's a whole average, so they have no
// surroundings.
pub fn Tracker.add(edit self, power: F64) -> Surroundings? {
  claim @tuning == old @tuning and identical(@powers, old @powers + [some(power)])
  claim (result is none) == (@kept().size < @tuning.smoothing)
  claim if result is some(now) {
    is_true_to(now, averages_of(@kept(), @tuning.smoothing), @tuning)
      and is_unaided_in(now, @powers, @tuning)
  }

  @latest.push_back(power)
  @hold_left = @tuning.hold
  @bridge_left = @tuning.bridge
  if @awake < @tuning.smoothing { @awake += 1 }
  @powers = proof_only(@powers + [some(power)])
  previous = replace(edit @last_power, power)
  if @latest.size < @tuning.smoothing { return none }

  smoothed = level_of(mean_power(@latest))
  if edit @background is some(known) {
    known.add(smoothed, roughness.jitter(previous, power))
  } else {
    @background = Background.new(@tuning, smoothed)
  }

  background = @background else never
  Estimate { noise, peaks } = background.estimate()
  var unaided: Level? = none
  if @awake < @tuning.smoothing {
    unaided = min(smoothed, unaided_average(@latest, @awake, noise))
  }

  _ = @latest.pop_front()
  Surroundings { smoothed, unaided, noise, threshold: peaks + @tuning.margin }
}

// Takes note that the next few readings were lost.
pub fn Tracker.lose(edit self, count: Int) {
  require count >= 1

  claim @tuning == old @tuning and identical(@powers, old @powers + all_lost(count))
  claim @noise() is none or @noise() == (old self).noise()

  proof remembered_after_loss(@powers, count, @tuning.hold)
  proof remembered_after_loss(@powers, count, @tuning.bridge)
  if count <= @bridge_left { @bridge_left -= count } else { @awake = 0 }
  if count <= @hold_left {
    @hold_left -= count
  } else {
    @latest.clear()
    @background = none
  }

  @powers = proof_only(@powers + all_lost(count))
}

// The noise's mean level, once there's been a whole average.
pub fn Tracker.noise(self) -> Int? {
  claim (result is none) == (@kept().size < @tuning.smoothing)
  claim if result is some(noise) { is_noise_of(noise, @kept(), @tuning) }

  @background.map(background => background.estimate().noise)
}

// The noise stands in for all but the last few readings.
fn unaided_average(latest: Deque<F64>, awake: Int, noise: Int) -> Level {
  require 0 <= awake <= latest.size

  claim result == padded_average(latest.items(), awake, latest.size, noise)

  stand_in = power_at(noise)
  var powers = Deque<F64>()
  for at, power in latest {
    invariant identical(powers.items(), padded(latest.items(), awake, latest.size, noise)[..at])

    powers.push_back(if at < latest.size - awake { stand_in } else { power })
  }

  level_of(mean_power(powers))
}

pub spec fn Tracker.kept(self) -> [F64] { remembered(@powers, @tuning.hold) }

// The noise is at least one of the band's recent averages, and never far above any.
pub spec fn is_noise_of(noise: Int, powers: [F64], tuning: Tuning) -> Bool {
  is_near_floor(
    noise,
    averages_of(powers, tuning.smoothing),
    tuning.stagger,
    widest_allowance_for(tuning.smoothing),
  )
}

pub spec fn is_true_to(then: Surroundings, averages: [Level], tuning: Tuning) -> Bool {
  allowance = widest_allowance_for(tuning.smoothing)
  averages.last() == then.smoothed
    and is_near_floor(then.noise, averages, tuning.stagger, allowance)
    and is_near_floor(then.threshold - tuning.margin, averages, tuning.stagger, allowance)
    and then.threshold >= then.noise + tuning.margin
}

// These are the surroundings of the last of the readings.
pub spec fn is_unaided_in(then: Surroundings, powers: [F64?], tuning: Tuning) -> Bool {
  awake = remembered(powers, tuning.bridge).size
  kept = remembered(powers, tuning.hold)
  if awake >= tuning.smoothing { return then.unaided is none }
  then.unaided == min(then.smoothed, padded_average(kept, awake, tuning.smoothing, then.noise))
}

// The average of the last `count` readings, if all but the last `real` of them were at this level.
pub spec fn padded_average(powers: [F64], real: Int, count: Int, level: Int) -> Level {
  level_of(mean_of(padded(powers, real, count, level)))
}

spec fn padded(powers: [F64], real: Int, count: Int, level: Int) -> [F64] {
  range_list(0, max(count, 0)).map(at => {
    if at < count - real { power_at(level) } else { powers.get(powers.size - count + at) else 0.0 }
  })
}
