// Averages one band's readings, and follows the background of those averages. It goes on as if lost
// readings had been cut out, unless there are so many in a row that it begins again.
import ../proofs/lists { repeated }
import ./average { averages_of, mean_power }
import ./background { Background, Estimate, is_near_floor, widest_allowance_for }
import ./level { Level, level_of }
import ./losses { lost_at_end, remembered, remembered_after_loss }
import ./roughness
import ./tuning { Tuning }
import ./waking { Average, Waking }

// What was known when a reading came in. It's judged by this and not by a later background, which
// may have fallen since. Only a level above the threshold is evidence of activity.
pub data Surroundings { average: Average, noise: Int, threshold: Int }

pub type Tracker {
  pub readonly tuning: Tuning,
  latest: Deque<F64> = Deque(),  // The readings that the next average will include.
  background: Background? = none,
  last_power: F64 = 0.0,
  hold_left: Int = 0,  // How many more readings it can lose before it forgets.
  waking: Waking = Waking.new(),

  // Every reading so far, with none for one that was lost.
  pub readonly powers: ProofOnly<List<F64?>> = proof_only([]),
} where hold_left >= 0
  claim @waking.is_true_to(@powers, @tuning)
  claim @hold_left == @tuning.hold - lost_at_end(@powers) or @kept().size == 0
  claim identical(@latest.items(), @kept()[max(@kept().size - @tuning.smoothing + 1, 0)..])
  claim if @background is some(background) {
    @kept().size >= @tuning.smoothing
      and background.uses_tuning(@tuning)
      and background.floor.seen == averages_of(@kept(), @tuning.smoothing)
  } else {
    @kept().size < @tuning.smoothing
  }

pub fn Tracker.new(tuning: Tuning) -> Tracker {
  claim result.tuning == tuning and result.powers.size == 0

  Tracker { tuning }
}

// Takes the next reading. The first few come before there's a whole average, so they have no
// surroundings.
pub fn Tracker.add(edit self, power: F64) -> Surroundings? {
  claim @tuning == old @tuning and identical(@powers, old @powers + [some(power)])
  claim (result is none) == (@kept().size < @tuning.smoothing)
  claim if result is some(now) {
    is_true_to(now, averages_of(@kept(), @tuning.smoothing), @tuning)
      and now.average.is_unaided_in(@powers, now.noise, @tuning.averaging())
  }

  @latest.push_back(power)
  @hold_left = @tuning.hold
  @waking.add(@tuning)
  @powers = proof_only(@powers + [some(power)])
  previous = replace(edit @last_power, power)
  if @latest.size < @tuning.smoothing { return none }

  smoothed = level_of(mean_power(@latest))
  if edit @background is some(known) {
    known.add(smoothed, roughness.jitter(previous, power))
  } else {
    @background = Background.new(@tuning, smoothed)
  }

  background = @background else never
  Estimate { noise, peaks } = background.estimate()
  average = @waking.average(@latest, smoothed, noise)
  _ = @latest.pop_front()
  Surroundings { average, noise, threshold: peaks + @tuning.margin }
}

// Takes note that the next few readings were lost.
pub fn Tracker.lose(edit self, count: Int) {
  require count >= 1

  claim @tuning == old @tuning and identical(@powers, old @powers + repeated(none, count))
  claim @noise() is none or @noise() == (old self).noise()

  proof remembered_after_loss(@powers, count, @tuning.hold)
  proof remembered_after_loss(@powers, count, @tuning.bridge)
  @waking.lose(count)
  if count <= @hold_left {
    @hold_left -= count
  } else {
    @latest.clear()
    @background = none
  }

  @powers = proof_only(@powers + repeated(none, count))
}

// The noise's mean level, once there's been a whole average.
pub fn Tracker.noise(self) -> Int? {
  claim (result is none) == (@kept().size < @tuning.smoothing)
  claim if result is some(noise) { is_noise_of(noise, @kept(), @tuning) }

  @background.map(background => background.estimate().noise)
}

pub spec fn Tracker.kept(self) -> [F64] { remembered(@powers, @tuning.hold) }

// The noise is at least one of the band's recent averages, and never far above any.
pub spec fn is_noise_of(noise: Int, powers: [F64], tuning: Tuning) -> Bool {
  is_near_floor(
    noise,
    averages_of(powers, tuning.smoothing),
    tuning.stagger,
    widest_allowance_for(tuning.smoothing),
  )
}

pub spec fn is_true_to(then: Surroundings, averages: [Level], tuning: Tuning) -> Bool {
  allowance = widest_allowance_for(tuning.smoothing)
  averages.last() == then.average.level
    and is_near_floor(then.noise, averages, tuning.stagger, allowance)
    and is_near_floor(then.threshold - tuning.margin, averages, tuning.stagger, allowance)
    and then.threshold >= then.noise + tuning.margin
}
