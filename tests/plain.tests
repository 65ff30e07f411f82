// A slow version of the whole package, which sees all of a recording at once and keeps no state. It
// shares no code with the package, so that a slip in either shows up as a difference.
import activity { BandStrength, Segment }

// Samples in a frame.
pub const hop = 3

// The times are in samples, and the margin is in hundredths of a decibel.
pub data Choices {
  gap: Int,
  lead_in: Int,
  tail: Int,
  stagger: Int,
  smoothing: Int,
  margin: Int,
  hold: Int,
  shortest_activity: Int,
}

// Levels are in hundredths of a decibel.
fn level(power: F64) -> Int {
  (1000.0 * power.log10()).round().to_int_clamped(-330_000, 310_000)
}

// The level of each run of `smoothing` readings.
fn averages_of(powers: [F64], smoothing: Int) -> List<Int> {
  List.filled_by(max(powers.size - smoothing + 1, 0), first => {
    var total = 0.0
    for power in powers[first..first + smoothing] { total += power }
    level(total / F64(smoothing))
  })
}

fn deviation(jitter: F64, smoothing: Int) -> Int {
  (434.0 * (jitter / 0.564) / F64(smoothing).sqrt()).to_int_clamped(0, 640_000)
}

// The mean jitter between the newest two readings of each of these averages.
fn measure(powers: [F64], which: [Int], smoothing: Int) -> F64 {
  var jitter = 0.0
  for first in which {
    (a, b) = (powers[first + smoothing - 2], powers[first + smoothing - 1])
    ratio = if a == b { 1.0 } else { min(a, b) / max(a, b) }
    jitter += (1.0 - ratio) / (1.0 + ratio)
  }

  caution = if which.size < 64 { 4.0 } else { 0.0 }
  (jitter + caution * 0.637) / (F64(which.size) + caution)
}

// The mean and the deviation of the averages `from..to`.
fn stretch(powers: [F64], averages: [Int], from: Int, to: Int, smoothing: Int) -> (Int, Int) {
  mean = (F64(averages[from..to].sum()) / F64(to - from)).round().to_int() else never
  which = List.filled_by(to - from, at => from + at)
  (mean, deviation(measure(powers, which, smoothing), smoothing))
}

// The floor, once each average is known.
fn floors_of(averages: [Int], stagger: Int) -> List<Int> {
  List.filled_by(averages.size, last => {
    averages[max(0, last / stagger - 7) * stagger..last + 1].min() else never
  })
}

// Which averages have followed one that's near the floor, since that last fell.
fn lulls_in(averages: [Int], floors: [Int], reach: Int) -> List<Int> {
  var lulls = List<Int>(), highest = floors[0]
  for at in 1..floors.size {
    if floors[at] + reach < highest {
      lulls.clear()
      highest = floors[at]
    }

    highest = max(highest, floors[at])
    if averages[at - 1] <= floors[at] + reach { lulls.push(at) }
  }

  lulls
}

// The mean and the deviation of the calm averages, going by every `smoothing`th one. Each is judged
// by the peaks from before it was sampled, and counts once those are known.
fn calm_of(averages: [Int], floors: [Int], peaks: [Int], smoothing: Int) -> (F64, F64) {
  var mean = -330_000.0, scatter = 0.0, weight = 2
  var shift = 0, measured = 0, not_calm = 0
  for at in 1..floors.size {
    if (floors[at] - floors[shift]).abs() > 350 {
      if floors[at] > floors[shift] { mean = 310_000.0 }
      shift = at
      measured = 0
      not_calm = 0
      weight = min(weight, 10)
    }

    if at % smoothing != 0 or at == peaks.size { continue }
    not_calm += Int(averages[at] > peaks[at])
    if measured == 0 and not_calm >= 12 { mean = -330_000.0 }
    four = List.filled_by(4, back => at - back * smoothing)
    if four.any(one => one < max(shift, 1) or averages[one] > peaks[one]) { continue }

    measured += 1
    weight += 1
    later = F64(averages[four[1]])
    mean = if measured == 1 { later } else { mean + (later - mean) / F64(min(measured, 8)) }
    scatter += ((later - F64(averages[four[2]])).abs() / 1.128 - scatter) / F64(min(weight, 64))
  }

  (mean, scatter)
}

// The highest that the calm averages can put the peaks. It goes by the same samples, since the
// floor last shifted, but judges them by the jitter alone.
fn ceiling_of(averages: [Int], floors: [Int], peaks_by_jitter: [Int], smoothing: Int) -> Int {
  var shift = 0
  for at, floor in floors {
    if (floor - floors[shift]).abs() > 350 { shift = at }
  }

  var counted = List<Int>()
  for at in max(shift, 1) + 2 * smoothing..peaks_by_jitter.size {
    three = [at - 2 * smoothing, at - smoothing, at]
    if at % smoothing == 0 and three.all(one => averages[one] <= peaks_by_jitter[one] + 500) {
      counted.push(averages[three[1]])
    }
  }

  if counted.size < 4 { return 310_000 }
  all_tops = List.filled_by(max(counted.size / 16, 1), span => {
    lowest_first = counted[16 * span..].first_items(16).sorted()
    2 * lowest_first[lowest_first.size - 1] - lowest_first[lowest_first.size - 2]
  })

  tops = all_tops.last_items(7).sorted()
  tops[tops.size / 2] + 270
}

data Background { noise: Int, peaks: Int, peaks_by_jitter: Int }

// The background once the average with the last of these floors is known. An average is sampled
// only once its own background is among those so far.
fn background(
  powers: [F64],
  averages: [Int],
  floors: [Int],
  so_far: [Background],
  choices: Choices,
) -> Background {
  Choices { stagger, smoothing, margin, .. } = choices
  last = floors.size - 1
  complete = last / stagger
  oldest = max(0, complete - 7)
  floor = floors[last]
  roughest = deviation(0.637, smoothing)
  stretches = List.filled_by(complete - oldest, at => {
    from = 1 + (oldest + at) * stagger
    stretch(powers, averages, from, from + stagger, smoothing)
  })

  (mean, measured) = stretches.min_by(each_one => each_one.0) else {
    if last == 0 { (floor, roughest) } else { stretch(powers, averages, 1, last + 1, smoothing) }
  }

  lulls = lulls_in(averages, floors, 2 * roughest).filter(at => at > oldest * stagger)
  jitter = measure(powers, lulls, smoothing)
  at_floor = min(deviation(jitter, smoothing), roughest)
  noise = mean.clamp(floor, floor + 6 * at_floor)
  peaks = min(max(noise + 4 * min(measured, roughest), mean - 2 * margin), floor + 10 * at_floor)

  widest = 10 * deviation(0.637, min(smoothing, 8))
  highest = min(
    floor + (F64(widest) * (jitter / 0.35) * (jitter / 0.35)).to_int_clamped(0, widest),
    ceiling_of(averages, floors, so_far.map(then => then.peaks_by_jitter), smoothing),
  )
  (calm_mean, scatter) = calm_of(averages, floors, so_far.map(then => then.peaks), smoothing)
  calm_noise = min(calm_mean.round().to_int() else never, min(mean, highest))
  calm_peaks = min(calm_noise + ((3.5 * scatter).to_int() else never), highest)
  Background {
    noise: max(noise, calm_noise),
    peaks: max(peaks, calm_peaks),
    peaks_by_jitter: peaks,
  }
}

// What became of one reading. It stood out if its excess isn't 0.
pub data Judged { noise_db: F64?, is_lost: Bool = false, excess: Int = 0, strength: Int = 0 }

// A reading that was lost is none.
pub fn judge_band(powers: [F64?], choices: Choices) -> List<Judged> {
  var judged = List.filled(powers.size, Judged { noise_db: none, is_lost: true })

  // These are the frames of the real readings, in a new list each time that the band forgets.
  var lives: List<List<Int>> = [[]], forgotten = Set<Int>()
  for frame, power in powers {
    if power is not none {
      lives[lives.size - 1].push(frame)
    } else if lives[lives.size - 1].last() is some(last) and (frame - last) * hop >= choices.hold {
      lives.push([])
      forgotten.add(frame)
    }
  }

  for frames in lives {
    for at, one in judge_real(powers, frames, choices) { judged[frames[at]] = one }
  }

  for frame in 1..powers.size {
    if powers[frame] is none and not forgotten.has(frame) {
      judged[frame].noise_db = judged[frame - 1].noise_db
    }
  }

  judged
}

// Judges the readings of these frames as if they were a whole stream, but by the times of the real
// one.
fn judge_real(all: [F64?], frames: [Int], choices: Choices) -> List<Judged> {
  powers = frames.filter_map(frame => all[frame])
  averages = averages_of(powers, choices.smoothing)
  floors = floors_of(averages, choices.stagger)
  var unsampled = List<Background>()
  for last in 0..averages.size {
    unsampled.push(background(powers, averages, floors[..last + 1], unsampled, choices))
  }

  backgrounds = List.filled_by(averages.size, last => {
    background(powers, averages, floors[..last + 1], unsampled[..last + 1], choices)
  })

  // Each reading's position among those since a loss as long as the gap.
  var awake = List<Int>()
  for at, frame in frames {
    is_first = at == 0 or (frame - frames[at - 1] - 1) * hop >= max(choices.gap, 1)
    awake.push(if is_first { 0 } else { awake[at - 1] + 1 })
  }

  // The averages again, with the noise for any reading from before such a loss, if that's lower.
  unaided = List.filled_by(averages.size, first => {
    noise = F64(10).pow(F64(backgrounds[first].noise) / 1000.0)
    last = first + choices.smoothing - 1
    own = List.filled_by(choices.smoothing, at => if first + at < last - awake[last] {
      noise
    } else {
      powers[first + at]
    })

    min(averages[first], averages_of(own, choices.smoothing)[0])
  })

  List.filled_by(powers.size, at => {
    last = at - choices.smoothing + 1
    if last < 0 { return Judged { noise_db: none } }
    Background { noise, peaks, .. } = backgrounds[last]
    in_time = frames[at..].first_items(choices.smoothing)
      .count(frame => frame < frames[at] + choices.smoothing)
    usable = if awake[at] < choices.smoothing - 1 { unaided[..] } else { averages[..] }
    support = usable[last..last + in_time].max() else never
    height = min(support, level(powers[at]))
    Judged {
      noise_db: F64(noise) / 100.0,
      excess: max(height - peaks - choices.margin, 0),
      strength: height - noise,
    }
  })
}

// All of the activity in this many of the bands' frames, however short, as ranges of frames.
pub fn runs_in(bands: [List<Judged>], frames: Int, choices: Choices) -> List<(Int, Int)> {
  var runs = List<(Int, Int)>()
  for frame in 0..frames {
    excess = bands.sum(band => band[frame].excess)
    if excess > 0 and runs.last() is some(run) and (frame - run.1) * hop < max(choices.gap, 1) {
      runs[runs.size - 1].1 = frame + 1
    } else if excess >= choices.margin {
      runs.push((frame, frame + 1))
    }
  }

  runs
}

// The segments of a stream that ends after this many of the bands' frames.
pub fn segments_of(bands: [List<Judged>], frames: Int, choices: Choices) -> List<Segment> {
  runs = runs_in(bands, frames, choices)
    .filter(((from, to)) => (to - from) * hop >= choices.shortest_activity)
  holes = List.filled_by(frames, frame => frame).filter(frame => is_hole(bands, frame))
  var segments = List<Segment>()
  for at, (from, to) in runs {
    after_hole = (holes.last_where(hole => hole < from) else -1) + 1
    next_hole = holes.first_where(hole => hole >= to) else frames
    strengths = strengths_in(bands, from, to)
    segments.push(Segment {
      start: max(from * hop - choices.lead_in, max(segments.last()?.end else 0, after_hole * hop)),
      onset: from * hop,
      offset: to * hop,
      end: min(to * hop + choices.tail, min(runs.get(at + 1)?.0 else frames, next_hole) * hop),
      strength_db: strengths[0].strength_db,
      bands: strengths,
      lost_samples: holes.count(hole => from <= hole < to) * hop,
      is_onset_clipped: holes.has(from - 1),
      is_offset_clipped: holes.has(to),
    })
  }

  segments
}

pub fn is_hole(bands: [List<Judged>], frame: Int) -> Bool { bands.all(band => band[frame].is_lost) }

fn strengths_in(bands: [List<Judged>], from: Int, to: Int) -> List<BandStrength> {
  var strengths = List<BandStrength>()
  for band, frames in bands {
    standing_out = frames[from..to].filter(judged => judged.excess > 0)
    peak = standing_out.map(judged => judged.strength).max() else continue
    strength_db = F64(peak) / 100.0
    stronger = strengths.count(other => other.strength_db >= strength_db)
    strengths.insert(stronger, BandStrength { band, strength_db })
  }

  strengths
}
