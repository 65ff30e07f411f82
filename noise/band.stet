// Judges each of one band's readings against that band's background.
//
// Averaging a few readings steadies the noise, but it also smears the edges of a sound. So a
// reading counts only as far as both it and some average that includes it stand out. That keeps the
// edges sharp, and means that a reading waits until the last such average is known.
import ../promises/rises { is_above_floor, is_loud }
import ../proofs/lists { repeated }
import ./average { averages_at }
import ./level { Level, Rise, level_of, silence }
import ./tracker { Surroundings, Tracker, is_true_to }
import ./tuning { Tuning }

// How far a reading is above the threshold, and above the noise, in hundredths of a decibel.
pub data Evidence { excess: Rise, strength: Rise } where excess >= 1

// The bands that stood out in one frame, by their numbers.
pub type Frame = List<(Int, Evidence)>

// A reading that was lost has no power. Only one that completed an average has surroundings.
type Reading { power: F64?, surroundings: Surroundings? }

pub type Band {
  pub readonly tracker: Tracker,
  waiting: Deque<Reading> = Deque(),
  history: ProofOnly<List<Surroundings?>> = proof_only([]),  // Those of every reading so far.
}
  claim @history.size == @powers().size
  claim every frame, then in @history { is_known_from(then, @powers()[..frame + 1], @tuning()) }
  claim @waiting.size <= min(@history.size, @tuning().smoothing)
  claim every at, reading in @waiting.items() {
    frame = @history.size - @waiting.size + at
    identical(reading.power, @powers()[frame]) and reading.surroundings == @history[frame]
  }

pub fn Band.new(tuning: Tuning) -> Band {
  claim result.tuning() == tuning and result.powers().size == 0

  Band { tracker: Tracker.new(tuning) }
}

// Takes the next reading, or none if it was lost. Once `smoothing` of them are waiting, the oldest
// has to be judged before another is added.
pub fn Band.add(edit self, power: F64?) {
  require @waiting.size < @tracker.tuning.smoothing

  claim @has_added(power, old self)

  var surroundings: Surroundings? = none
  if power is some(real) { surroundings = @tracker.add(real) } else { @tracker.lose(1) }
  @waiting.push_back(Reading { power, surroundings })
  @history = proof_only(@history + [surroundings])
}

// Takes any number of lost readings. No more than `smoothing - 1` can wait, so either they have to
// fit or the earlier ones have to be judged first.
pub fn Band.skip(edit self, count: Int) {
  require count >= 1 and (@waiting.is_empty() or count < @tracker.tuning.smoothing - @waiting.size)

  claim @has_skipped(count, old self)

  @tracker.lose(count)
  @history = proof_only(@history + range_list(0, count).map(_ => none))
  for _ in 0..min(count, @tracker.tuning.smoothing - 1) {
    @waiting.push_back(Reading { power: none, surroundings: none })
  }
}

// Removes the oldest reading that's waiting, and returns none unless it stands out.
pub fn Band.judge_oldest(edit self) -> Evidence? {
  require not @waiting.is_empty()

  claim @has_judged_one(old self)
  claim result == (old self).evidence_at(old @history.size - old @waiting.size)

  // If the oldest is real, every average that ends with a waiting reading includes it. A band that
  // has forgotten it needs more readings than can be waiting before it has another average.
  spec frame = @history.size - @waiting.size
  is_waking = @waiting[0].surroundings?.average.is_waking == true
  var support: Level = silence
  for done, reading in @waiting {
    invariant support == highest(@history, frame, frame + done, is_waking)

    if reading.surroundings is some(then) {
      support = max(support, then.average.support(is_waking))
    }
  }

  oldest = @waiting.pop_front() else never
  then = try oldest.surroundings
  if support <= then.threshold { return none }
  level = min(support, level_of(try oldest.power))
  if level <= then.threshold { return none }
  Evidence { excess: level - then.threshold, strength: level - then.noise }
}

pub fn Band.is_oldest_lost(self) -> Bool {
  require not @waiting.is_empty()

  claim result == (@powers()[@powers().size - @waiting_count()] is none)

  @waiting[0].power is none
}

pub spec fn Band.tuning(self) -> Tuning { @tracker.tuning }

pub spec fn Band.powers(self) -> [F64?] { @tracker.powers }

pub spec fn Band.waiting_count(self) -> Int { @waiting.size }

// How a frame is judged. For one that's still waiting, it's how it would be if the stream ended
// here.
pub spec fn Band.evidence_at(self, frame: Int) -> Evidence? {
  claim if result is some(evidence) {
    is_above_floor(@powers(), frame, @tuning()) and evidence.strength > @tuning().margin
  }

  claim if is_loud(@powers(), frame, @tuning()) {
    result is some(evidence) and evidence.excess >= @tuning().margin
  }

  if not 0 <= frame < @history.size { return none }
  then = try @history[frame]
  support = highest(@history, frame, frame + @tuning().smoothing, then.average.is_waking)
  level = min(support, level_of(try @powers()[frame]))
  if level <= then.threshold { return none }
  Evidence { excess: level - then.threshold, strength: level - then.noise }
}

// The highest average that one of the frames `from..to` completed.
spec fn highest(history: [Surroundings?], from: Int, to: Int, is_waking: Bool) -> Level {
  claim every at in from..to { support_at(history, at, is_waking) <= result }
  claim result == silence or any at in from..to { support_at(history, at, is_waking) == result }
  decreases max(to - from, 0)

  if to <= from { return silence }
  max(highest(history, from, to - 1, is_waking), support_at(history, to - 1, is_waking))
}

spec fn support_at(history: [Surroundings?], frame: Int, is_waking: Bool) -> Level {
  if 0 <= frame < history.size and history[frame] is some(then) {
    then.average.support(is_waking)
  } else {
    silence
  }
}

// These are the surroundings of the last of the readings.
spec fn is_known_from(surroundings: Surroundings?, powers: [F64?], tuning: Tuning) -> Bool {
  averages = averages_at(powers, tuning.averaging())
  then = surroundings else return averages.size == 0
  is_true_to(then, averages, tuning)
    and then.average.is_unaided_in(powers, then.noise, tuning.averaging())
}

// A frame's evidence is final once every average that includes it is known.
pub spec fn Band.has_added(self, power: F64?, earlier: Band) -> Bool {
  @tuning() == earlier.tuning()
    and identical(@powers(), earlier.powers() + [power])
    and @waiting.size == earlier.waiting.size + 1
    and every frame in 0..@powers().size - @tuning().smoothing {
      @evidence_at(frame) == earlier.evidence_at(frame)
    }
}

// Lost readings are no evidence, and change none. The noise stays as it was, unless it's forgotten.
pub spec fn Band.has_skipped(self, count: Int, earlier: Band) -> Bool {
  @tuning() == earlier.tuning()
    and identical(@powers(), earlier.powers() + repeated(none, count))
    and (@tracker.noise() is none or @tracker.noise() == earlier.tracker.noise())
    and @waiting.size == min(earlier.waiting.size + count, @tuning().smoothing - 1)
    and every frame in 0..@powers().size { @evidence_at(frame) == earlier.evidence_at(frame) }
}

pub spec fn Band.has_judged_one(self, earlier: Band) -> Bool {
  identical(@tracker, earlier.tracker)
    and @waiting.size == earlier.waiting.size - 1
    and every frame in 0..@powers().size { @evidence_at(frame) == earlier.evidence_at(frame) }
}
