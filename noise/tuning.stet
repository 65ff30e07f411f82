// The caller's settings, as the counts and levels that every part of a band goes by.
import ./floor { Stagger }
import ./level { Rise }

pub data Tuning {
  smoothing: Int,  // How many readings each level is the average of.
  stagger: Stagger,
  margin: Rise,
  hold: Int,    // How many readings in a row a band can lose, and still remember its noise.
  bridge: Int,  // How many it can lose, and still have those before help those after to count.
} where smoothing >= 1 and hold >= 0 and bridge >= 0

// The part of a tuning that says which readings go into an average.
pub spec data Averaging { smoothing: Int, hold: Int, bridge: Int }

pub spec fn Tuning.averaging(self) -> Averaging {
  Averaging { smoothing: @smoothing, hold: @hold, bridge: @bridge }
}
