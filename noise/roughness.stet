// Measures how much a band's noise scatters. A wide band's hardly does, while the smoothed level of
// one bin of a spectrum roams over 10 dB, so no one distance above the floor would suit both.
//
// It compares each reading with the one before, since sounds start and stop too seldom to disturb
// that much. And it goes by the quietest recent stretch, which is the likeliest to be only noise.
//
// Even that stretch has sounds in it if the band is busy, and it's out of date if the background
// has just fallen. So the lulls, in which the level is near the floor, are also measured by
// themselves.
import ./floor { Stagger, windows }
import ./level { Level, Rise, loudest, silence }

// How far apart two powers are, from 0 if they're equal to 1 if only one of them is 0.
pub fn jitter(a: F64, b: F64) -> F64 {
  if a == b { return 0.0 }
  ratio = min(a, b) / max(a, b)
  (1.0 - ratio) / (1.0 + ratio)
}

// The mean jitter of Gaussian noise is at its greatest, 2/pi, when nothing has been averaged.
const greatest_jitter = 0.637

// A short measurement is taken to have a few more frames of that jitter, so that a handful of
// readings which happen to agree don't pass for smooth noise.
const enough_frames = 64
const cautious_frames = 4.0

// The standard deviation of a smoothed level. Readings that deviate by a fraction d of their mean
// have a mean jitter of about 0.564 d, and d is about 4.34 d decibels.
fn deviation_of(mean_jitter: F64, smoothing: Int) -> Rise {
  (434.0 * (mean_jitter / 0.564) / F64(smoothing).sqrt()).to_int_clamped(0, loudest - silence)
}

pub fn greatest_deviation_for(smoothing: Int) -> Rise {
  claim if smoothing >= 8 { result <= 173 }

  deviation_of(greatest_jitter, smoothing)
}

// The jitter of some frames, added up.
data Scatter { frames: Int = 0, jitter: F64 = 0.0 }

fn Scatter.mean_jitter(self) -> F64 {
  caution = if @frames < enough_frames { cautious_frames } else { 0.0 }
  (@jitter + caution * greatest_jitter) / (F64(@frames) + caution)
}

fn Scatter.deviation(self, smoothing: Int) -> Rise { deviation_of(@mean_jitter(), smoothing) }

// The lulls of noise in a narrow filter have at least about this jitter, even if it rings.
const narrow_jitter = 0.35

// A level is in a lull if it's within this many of the greatest deviations above the floor.
const floor_to_lull = 2

// The lulls in each of several staggered windows, which are dropped along with the floor's.
type Lulls {
  reach: Int,
  highest_floor: Level,
  last_level: Level,
  scatters: [Scatter; windows] = [Scatter {}; windows],  // The newest window is first.
}

fn Lulls.add(edit self, level: Level, latest_jitter: F64, floor: Level) {
  // After a fall, the earlier lulls were in some other noise.
  if @highest_floor - floor > @reach {
    @scatters = [Scatter {}; windows]
    @highest_floor = floor
  }

  @highest_floor = max(@highest_floor, floor)

  // A reading is picked by the level before it, so the one that ends a lull counts too. Otherwise a
  // rough noise would be measured only where it happened to be calm.
  if replace(edit @last_level, level) - floor > @reach { return }
  for edit scatter in @scatters {
    scatter.frames += 1
    scatter.jitter += latest_jitter
  }
}

fn Lulls.begin_window(edit self) {
  for age in reverse 1..windows { @scatters[age] = @scatters[age - 1] }
  @scatters[0] = Scatter {}
}

// One stagger of smoothed levels.
pub data Stretch { mean: Level, deviation: Rise }

pub type Roughness {
  stagger: Stagger,
  pub readonly smoothing: Int,
  pub readonly greatest_deviation: Rise,
  pub readonly quietest: Stretch,  // Until one is complete, this is what there is of the first.
  recent: List<Stretch> = [],
  lulls: Lulls,

  // These are for the stretch that isn't complete yet.
  frames: Int = 0,
  total_level: F64 = 0.0,
  total_jitter: F64 = 0.0,
} where 0 <= frames < stagger
  claim @greatest_deviation == greatest_deviation_for(@smoothing)

pub fn Roughness.new(stagger: Stagger, smoothing: Int, first: Level) -> Roughness {
  greatest_deviation = greatest_deviation_for(smoothing)
  quietest = Stretch { mean: first, deviation: greatest_deviation }
  reach = floor_to_lull * greatest_deviation
  lulls = Lulls { reach, highest_floor: first, last_level: first }
  Roughness { stagger, smoothing, greatest_deviation, quietest, lulls }
}

// Takes the next smoothed level, the jitter of its newest reading and the floor that includes it.
pub fn Roughness.add(edit self, level: Level, latest_jitter: F64, floor: Level) {
  @lulls.add(level, latest_jitter, floor)

  frames = @frames + 1
  @total_level += F64(level)
  @total_jitter += latest_jitter
  if frames < @stagger {
    @frames = frames
    if @recent.is_empty() { @quietest = @stretch(frames) }
    return
  }

  // With the incomplete one, the stretches reach back no further than the floor's longest window.
  if @recent.size == windows - 1 { _ = @recent.remove(0) }
  @recent.push(@stretch(frames))
  @quietest = @recent.min_by(stretch => stretch.mean) else never
  @lulls.begin_window()
  @frames = 0
  @total_level = 0.0
  @total_jitter = 0.0
}

// The deviation of the noise at the floor. With no lulls to go by, it's the greatest.
pub fn Roughness.lull_deviation(self) -> Rise {
  claim result <= @greatest_deviation

  min(@lulls.scatters[windows - 1].deviation(@smoothing), @greatest_deviation)
}

// How much of the widest allowance the lulls are rough enough to need. It falls away quickly, since
// the edges of sounds give even a smooth band's lulls some jitter.
pub fn Roughness.share_of(self, widest: Int) -> Int {
  require widest >= 0

  claim 0 <= result <= widest

  ratio = @lulls.scatters[windows - 1].mean_jitter() / narrow_jitter
  (F64(widest) * ratio * ratio).to_int_clamped(0, widest)
}

fn Roughness.stretch(self, frames: Int) -> Stretch {
  Stretch {
    mean: (@total_level / F64(frames)).round().to_int_clamped(silence, loudest),
    deviation: Scatter { frames, jitter: @total_jitter }.deviation(@smoothing),
  }
}
