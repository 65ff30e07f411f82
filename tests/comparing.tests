// Compares all that a detector says, after every push, with the plain version.
import activity { Detector, Ongoing, Segment, Settings, detect }
import random
import ./plain { Choices, Judged, hop, is_hole, judge_band, runs_in, segments_of }
import ./scenes { Between, Scene, power_of }

// A sample is a millisecond. The absorb time has up to 7 frames that are too few for a stagger.
fn settings_of(choices: Choices, bands: Int, spare: Int) -> Settings {
  Settings {
    bands,
    sample_rate: 1000,
    hop,
    gap: choices.gap * 1ms,
    lead_in: choices.lead_in * 1ms,
    tail: choices.tail * 1ms,
    absorb_time: (choices.smoothing - 1 + 8 * choices.stagger + spare) * hop * 1ms,
    smoothing: choices.smoothing,
    margin_db: F64(choices.margin) / 100.0,
    shortest_activity: choices.shortest_activity * 1ms,
  }
}

// Noise whose level and roughness change now and then, with faint and loud sounds and dropouts.
fn made_up_band(frames: Int, edit rng: random.Rng) -> List<F64> {
  var powers = List<F64>(), db = F64(rng.below(100) - 50), scatter = 0.0
  while powers.size < frames {
    if rng.below(8) == 0 { db += F64(rng.below(41) - 20) }
    if rng.below(8) == 0 { scatter = [0.0, 0.0, 1.0, 5.0, 30.0][rng.below(5)] }
    for _ in 0..rng.below(60) { powers.push(power_of(db + scatter * rng.float())) }
    sound = if rng.below(40) == 0 { 0.0 } else { power_of(db + F64(rng.below(1 + rng.below(50)))) }
    powers.grow_by(rng.below(12), sound)
  }

  powers.truncate(frames)
  powers
}

// Runs of frames, most of them shorter than an average or a gap.
fn made_up_losses(frames: Int, edit rng: random.Rng) -> List<Bool> {
  var losses = List<Bool>()
  longest_run = [3, 30, 100, 400][rng.below(4)]
  while losses.size < frames {
    losses.grow_by(rng.below(longest_run), false)
    losses.grow_by(rng.below([2, 4, 12, 60][rng.below(4)]), true)
  }

  losses.truncate(frames)
  losses
}

// Where a stream's input is lost.
type Losses = nowhere | in_zeros | in_skips | in_both

// A made-up stream with its settings. It has a list of powers for each band.
data Trial {
  losses: Losses,
  choices: Choices,
  settings: Settings,
  powers: List<List<F64>>,
  holes: List<Bool>,
}

fn made_up_trial(losses: Losses, shortest_activity: Int, edit rng: random.Rng) -> Trial {
  choices = Choices {
    gap: rng.below(40),
    lead_in: rng.below(40),
    tail: rng.below(80),
    stagger: [1, 2, 5, 20, 64, 70][rng.below(6)],
    smoothing: 1 + rng.below(9),
    margin: [1, 50, 200, 200, 625][rng.below(5)],
    hold: 0,
    shortest_activity,
  }

  frames = rng.below(700)
  powers = List.filled_by(1 + rng.below(5), _ => made_up_band(frames, edit rng))
  settings = settings_of(choices, powers.size, rng.below(8))
  var trial = Trial { losses, choices, settings, powers, holes: List.filled(frames, false) }
  if losses != :nowhere { trial.add_holes(edit rng) }
  if losses is :in_zeros | :in_both { trial.add_zeros(edit rng) }
  trial
}

fn Trial.frames(self) -> Size { @holes.size }

fn Trial.add_holes(edit self, edit rng: random.Rng) {
  if rng.below(3) > 0 {
    @settings.hold_time = rng.below([2, 30, 200][rng.below(3)]) * 1ms
  }

  @choices.hold = (@settings.hold_time else @settings.absorb_time).ms()
  @holes = made_up_losses(@frames(), edit rng)
}

// Each band reads 0 in the holes, and has losses of its own.
fn Trial.add_zeros(edit self, edit rng: random.Rng) {
  @settings.zero_is_lost = true
  for edit band in @powers {
    for frame, is_lost in made_up_losses(band.size, edit rng) {
      if is_lost or @holes[frame] { band[frame] = 0.0 }
    }
  }
}

// How the plain version judges each band's readings.
fn Trial.judged(self) -> List<List<Judged>> {
  @powers.map(band => {
    readings = List.filled_by(band.size, frame => {
      is_lost = @holes[frame] or @settings.zero_is_lost and band[frame] == 0.0
      if is_lost { none } else { some(band[frame]) }
    })

    judge_band(readings, @choices)
  })
}

// Pushes or skips a few frames from this one on. Returns how many, and the segments.
fn Trial.feed(
  self,
  edit detector: Detector,
  from: Int,
  edit rng: random.Rng,
) -> (Int, List<Segment>) {
  var count = min(rng.below(20), @frames() - from)
  if @holes[from] and (@losses == :in_skips or @losses == :in_both and rng.chance(0.5)) {
    rest = @holes[from..].find(false) else (@frames() - from)
    count = if rng.chance(0.5) { rest } else { min(count, rest) }
    return (count, detector.skip(count))
  }

  if @losses == :in_skips { count = @holes[from..from + count].find(true) else count }
  bands = @powers.size
  readings = List.filled_by(count * bands, at => @powers[at % bands][from + at / bands])
  (count, detector.push(readings))
}

// All that a detector has said partway through a stream.
data Report { segments: List<Segment>, ongoing: Ongoing?, keep_from: Int, noise_db: List<F64?> }

fn report_of(detector: Detector, segments: [Segment]) -> Report {
  Report {
    segments,
    ongoing: detector.ongoing(),
    keep_from: detector.keep_from(),
    noise_db: List.filled_by(detector.band_count(), band => detector.noise_db(band)),
  }
}

// What it should have said after this many frames.
fn plain_report(judged: [List<Judged>], pushed: Int, choices: Choices) -> Report {
  settled = count_decided(judged, max(pushed - choices.smoothing + 1, 0), choices)

  // The last segment so far is ongoing until its gap and its tail have passed.
  var segments = segments_of(judged, settled, choices), ongoing: Ongoing? = none
  if segments.last() is some(last) and is_ongoing(last, settled * hop, choices) {
    ongoing = Ongoing { start: last.start, onset: last.onset, offset: last.offset }
    _ = segments.pop()
  }

  holes = List.filled_by(settled, frame => is_hole(judged, frame))
  after_hole = (holes.find_last_where(is_lost => is_lost) else -1) + 1
  earliest =
    max(settled * hop - choices.lead_in, max(segments.last()?.end else 0, after_hole * hop))
  noise_db = judged.map(band => if pushed > 0 { band[pushed - 1].noise_db } else { none })
  Report { segments, ongoing, keep_from: ongoing?.start else earliest, noise_db }
}

// How many of the frames are known to be in a segment or not. The rest are activity that's too
// short so far, and could still grow.
fn count_decided(judged: [List<Judged>], frames: Int, choices: Choices) -> Int {
  (from, to) = runs_in(judged, frames, choices).last() else return frames
  can_grow = (frames - to) * hop < max(choices.gap, 1)
  if can_grow and (to - from) * hop < choices.shortest_activity { from } else { frames }
}

// The stream has been cut off at this position, so a tail that ends before it has met a hole.
fn is_ongoing(last: Segment, position: Int, choices: Choices) -> Bool {
  pause = position - last.offset
  pause < max(choices.gap, 1) or pause < choices.tail and last.end == position
}

// Runs a made-up trial through both versions, and returns its segments.
fn compare(seed: Int, losses: Losses, shortest_activity: Int = 0) -> List<Segment> {
  var rng = random.new(seed)
  trial = made_up_trial(losses, shortest_activity, edit rng)
  judged = trial.judged()

  var detector = Detector.new(trial.settings), segments = List<Segment>(), pushed = 0
  while pushed < trial.frames() {
    (count, completed) = trial.feed(edit detector, pushed, edit rng)
    pushed += count
    segments.append(completed)
    expect report_of(detector, segments) == plain_report(judged, pushed, trial.choices)
  }

  segments.append(detector.finish())
  expect segments == segments_of(judged, trial.frames(), trial.choices)
  segments
}

test "a detector agrees with the plain version" (seed: Int) { _ = compare(seed, :nowhere) }

test "it agrees when input is lost, however a hole is divided among skips and zeros" (seed: Int) {
  _ = compare(seed, each(Losses.in_zeros, :in_skips, :in_both))
}

test "it agrees on a fixed set of streams, which have plenty of segments" {
  losses = each(Losses.all)
  var found = List<Segment>()
  for seed in 0..60 { found.append(compare(seed, losses)) }
  expect found.size > 200
  if losses != :nowhere {
    expect found.count(segment => segment.lost_samples > 0) > 20
    expect found.count(segment => segment.is_onset_clipped) > 20
    expect found.count(segment => segment.is_offset_clipped) > 20
  }
}

// The ceiling seldom matters in those. Here it sets the threshold, and each call swells past that.
test "it agrees beside a chirp" {
  choices = Choices {
    gap: 3,
    lead_in: 0,
    tail: 0,
    stagger: 64,
    smoothing: 4,
    margin: 200,
    hold: 0,
    shortest_activity: 0,
  }

  var scene = Scene.noisy(1, 1500, 2, seed: each(1..=8))
  for onset in 0..1500 by 12 { scene.add_tone(0, onset, onset + 6, 6.0) }
  for onset in 30..1450 by 110 {
    for at in 0..20 {
      scene.add_tone(0, onset + at, onset + at + 1, 12.0 + 0.4 * F64(at))
    }
  }

  segments = detect(settings_of(choices, 1, 0), scene.readings)
  judged = judge_band(scene.readings.map(power => some(power)), choices)
  expect segments.size >= 10 and segments == segments_of([judged], 1500, choices)
}

test "it agrees when short activity is left out" (
  seed: Int,
  losses: Losses,
  shortest: Between<1, 90>,
) {
  _ = compare(seed, losses, shortest)
}

fn unpadded(segment: Segment) -> Segment {
  Segment { ..segment, start: segment.onset, end: segment.offset }
}

test "the segments that are long enough are kept as they were, with all of their samples" {
  set_time_limit(120s)
  losses = each(Losses.all)
  var left_out = 0, longer_lead_ins = 0, longer_tails = 0
  for seed in 0..200 {
    shortest = 4 + seed % 30
    all = compare(seed, losses)
    expected = all.filter(segment => segment.offset - segment.onset >= shortest)
    kept = compare(seed, losses, shortest)
    expect kept.map(unpadded) == expected.map(unpadded)

    left_out += all.size - kept.size
    for at, segment in kept {
      // A tail that has grown may take samples from the next lead-in.
      expect segment.start <= max(expected[at].start, kept.get(at - 1)?.end else 0)
      expect segment.end >= expected[at].end
      longer_lead_ins += Int(segment.start < expected[at].start)
      longer_tails += Int(segment.end > expected[at].end)
    }
  }

  expect left_out > 50 and longer_lead_ins > 5 and longer_tails > 5
}
