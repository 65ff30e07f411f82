// Follows the lowest of a band's recent levels, in constant memory.
//
// Several windows are open at once, each begun `stagger` levels after the one before, and each
// remembers only its lowest level. The oldest gives the floor. When it's full it's dropped and a
// new one begins, so the floor falls at once, and rises when the last low level has been forgotten.
import ./level { Level }

pub const windows = 8

pub type Stagger = Int where it >= 1

pub type Floor {
  pub readonly stagger: Stagger,
  lows: [Level; windows],  // The newest window is first.
  newest_size: Int,
  pub readonly seen: ProofOnly<List<Level>>,
} where 1 <= newest_size <= stagger
  claim every age in 0..windows {
    is_lowest_of_last(@lows[age], @seen, @newest_size + age * @stagger)
  }

pub fn Floor.new(stagger: Stagger, first: Level) -> Floor {
  claim result.stagger == stagger and result.seen == [first]

  Floor { stagger, lows: [first; windows], newest_size: 1, seen: proof_only([first]) }
}

pub fn Floor.add(edit self, level: Level) {
  claim @stagger == old @stagger and @seen == old @seen + [level]

  // This only saves time. Most levels aren't the lowest in the newest window, or so in any other.
  if @newest_size < @stagger and level >= @lows[0] {
    self = Floor { ..self, newest_size: @newest_size + 1, seen: proof_only(@seen + [level]) }
    return
  }

  var lows = @lows, newest_size = @newest_size
  if newest_size == @stagger {
    for age in reverse 1..windows { lows[age] = lows[age - 1] }
    lows[0] = level
    newest_size = 0
  }

  for age in 0..windows { lows[age] = min(lows[age], level) }
  self = Floor { ..self, lows, newest_size: newest_size + 1, seen: proof_only(@seen + [level]) }
}

pub fn Floor.level(self) -> Level {
  // Nothing older than the longest window holds the floor down,
  claim is_among_last(result, @seen, windows * @stagger)

  // and activity can't lift it until it has filled all but one stagger of that.
  claim is_at_most_last(result, @seen, (windows - 1) * @stagger + 1)

  @lows[windows - 1]
}

pub spec fn is_among_last(level: Int, seen: [Level], count: Int) -> Bool {
  any at in max(0, seen.size - count)..seen.size { seen[at] == level }
}

pub spec fn is_at_most_last(level: Int, seen: [Level], count: Int) -> Bool {
  every at in max(0, seen.size - count)..seen.size { level <= seen[at] }
}

spec fn is_lowest_of_last(level: Int, seen: [Level], count: Int) -> Bool {
  is_among_last(level, seen, count) and is_at_most_last(level, seen, count)
}
