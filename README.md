# activity

This package finds the interesting parts of a long recording, such as birdsong, machinery or radio
energy, while the background rises and falls. You give it the power in one or more bands, a frame at
a time. It follows each band's noise, and returns the segments that stand above it. There's no
threshold to set, and the readings can be in any unit.

## Finding segments

In your own program's folder, run `stet add PATH/TO/THIS/FOLDER field/activity`. Put this in
src/main.stet, and run it with `stet run src/main.stet`.

```stet
import field/activity { Detector, Settings }

fn main() {
  // Each frame has a power for two bands, and stands for 160 samples, or 10 ms.
  var detector = Detector.new(Settings { bands: 2, sample_rate: 16_000, hop: 160 })
  var segments = List<activity.Segment>()
  for frame in 0..500 {
    high = if 200 <= frame < 250 { 30.0 } else { 0.3 }
    segments.append(detector.push([5.0, high]))
  }

  segments.append(detector.finish())
  for segment in segments {
    band = segment.bands[0].band
    Console.print("{segment.start}..{segment.end}: {segment.strength_db} dB in band {band}")
  }
}
```

It prints `30400..43200: 20 dB in band 1`. For an example that starts from audio, run
`stet run demo/main.stet` in this folder.

A segment's `start..end` is the samples to keep, and its `onset..offset` is the activity inside
them. Frame n stands for the samples `n * hop..(n + 1) * hop`. The segment's `bands` are those that
stood out, each with its peak above its own noise, and `strength_db` is the strongest one's.

| Call | What it does |
|-|-|
| `Detector.new(settings)` | It starts a stream, or fails with the name of a bad setting. |
| `push(readings)` | It takes whole frames of linear powers (not decibels), and returns the segments that they complete. |
| `skip(frames)` | It passes over frames in which every band was lost, and returns the segments that this completes. |
| `finish()` | It ends the stream, and returns the remaining segments. |
| `keep_from()` | It gives the first sample that a later segment could need, so you can drop the audio before that. |
| `ongoing()` | It gives the segment that has begun and is long enough, if any, so you can save a long one as it goes. |
| `noise_db(band)` | It gives a band's present noise, in decibels above a reading of 1. |
| `detect(settings, readings)` | It does a whole recording in one call. |

| Setting | Default | Meaning |
|-|-|-|
| `bands` | | A frame has this many readings. With several channels, count every band of each. |
| `sample_rate`, `hop` | | A second and a frame have this many samples. For a reading a minute, use 1 and 60. |
| `gap` | 300ms | A shorter pause never splits a segment, and any other does. |
| `lead_in`, `tail` | 100ms, 200ms | This much is kept before and after the activity. |
| `shortest_activity` | 0s | A segment that's shorter than this from its onset to its offset is left out, however loud. Try 50ms against drips and other clicks. |
| `absorb_time` | 10s | A lasting rise is background by this long after it levels off. So is any unbroken sound: see [Long sounds](#long-sounds). |
| `smoothing` | 8 | An average has this many frames. More finds fainter sounds, and fewer finds shorter ones. |
| `margin_db` | 2.0 | A band has to be this far above its noise's peaks. Raise it to keep less. |
| `zero_is_lost` | false | With this, a reading of 0 means that the band's input was lost. |
| `hold_time` | `absorb_time` | A band that's lost for this long without a break forgets its noise. With 0s, it forgets at any loss. |

When a buffer overruns or the recorder sleeps, tell `skip` how many frames were lost. Positions stay
exact, and each band goes on as if its lost readings had been cut out. If `hold_time` is longer than
the sleeps, a call is found as soon as the recorder wakes.

A *hole* is a run of frames in which every band is lost, by skips or by zeros. It's a pause like any
other, and a lead-in or a tail stops at it. A segment's `lost_samples` counts its samples in holes.
`is_onset_clipped` and `is_offset_clipped` say that its activity begins or ends next to one.

## How it works

1. Each band's readings are averaged, and its floor is the lowest average in the oldest of eight
   staggered windows.
2. The noise's peaks are above that floor, by more if the noise is rough. The band's threshold is an
   estimate of those peaks, plus the margin. noise/background.stet explains the estimate.
3. A reading is evidence as far as both it and an average around it pass the threshold. So edges
   stay sharp, and each frame is judged `smoothing - 1` frames late.
4. The bands' evidence is added up. A margin's worth starts a segment, and any keeps it going.

## Limits

### Faint sounds

The defaults find a sound that's about 6 dB above the noise in a wide band, and 12 dB in one bin of
a spectrum. It takes about 8 and 16 dB if the band is never quiet for long, or its background fell a
second ago. Single bins are rough, so with those, keep `smoothing` at 8 or more and `absorb_time` at
several hundred frames or more. Don't overlap their frames by more than three quarters, and leave
out the bins at 0 Hz and at half the sample rate, which are rougher still.

In a band of one to four bins, at least nine in ten calls of 16 dB are found beside a chirp, such as
a cricket's, **of up to 8 dB, whose pauses last 10 frames or more**. The chirp itself may be kept or
not. If its pauses last 150 frames, the band counts as quiet, and 12 dB will do.
- The nine in ten is for a chirp that adds a fixed power. Beside an 8 dB tone that beats with the
  noise in one bin, one trial found as few as 85 of 115 calls, and another 65%. At 6 dB, or in two
  or four bins, the first trial found at least 107.
- **A louder or quicker chirp may be taken for slow noise, and hide calls without warning.** A call
  may then have to be 10 dB louder than the chirp, and 16 dB at the least.
- A call never has to be more than the proved 21.3 dB above the band's lowest recent average. If the
  chirp often pauses for 8 frames or more, 21.3 dB above the noise is enough.
- Beside a chirp, a fall in the background takes longer to get over. A call may need 19 dB after one
  second, and 16 dB is enough again after six.

### Long sounds

A sound that goes on without a break becomes background, and the rest of it is lost. To find the
time that you can count on, take `smoothing + 7` frames from `absorb_time`. With the default margin,
a sound that's 22 dB above the noise is kept for three quarters of what's left, or seven eighths
with a smoothing of 8 or more, which single bins need. A fainter one gets the three quarters if
what's left is 512 frames or more. With less, it may be cut sooner or missed.

| A frame | `smoothing` | `absorb_time` | Three quarters | Seven eighths |
|-|-|-|-|-|
| 10 ms | 8 | 10 s | 7.3 s | 8.6 s |
| 10 ms | 200 | 10 s | 5.9 s | 6.9 s |
| a minute | 8 | 22 minutes | 5 minutes | 6 minutes |
| a minute | 8 | 60 minutes | 33 minutes | 39 minutes |

- **A pause that's shorter than `smoothing` frames is no break.** With the defaults, a 30 s song of
  200 ms notes and 50 ms pauses loses its last 20 s. To keep it whole, raise `absorb_time` to a
  minute, or lower `smoothing` to 4, which is fewer frames than its pauses have. Faint notes need
  pauses of about 20 frames.
- A sound that's already going when a stream starts, or when a band has forgotten its noise, is
  background until its first pause of `smoothing` frames. Only less smoothing helps there.

### Backgrounds that are kept

- **Slow noise can't be told from sound, and may be kept.** That's noise whose level wanders by
  several decibels, while it hardly changes from one frame to the next. In trials, a meter that was
  read twice for each update kept under 0.1%, but 11% if it was read three times, and 20% if four.
  Single bins whose frames overlapped by seven eighths kept 26%. So push one reading for each
  update, or average several into one frame and raise `hop` to match. Failing that, a `margin_db` of
  6 cut the 11% to 0.2%. More `smoothing` doesn't always help.
- Noise in a narrow filter is allowed for. Ten minutes of it in third-octave filters from 20 Hz up,
  at 100 frames a second, kept under 0.1%. A false segment is likeliest in the first few seconds.
- A background that throbs is kept for good. Crackle can be kept too, once its clicks are 12 dB
  above the noise between them.
- After a brief dip, the ordinary background is kept until it's absorbed. Without `zero_is_lost`,
  zeros are real silence, and so are such a dip.
- A background that climbs by less than the margin in each `absorb_time` is never kept. With the
  defaults that's 2 dB in 10 s, or 12 dB a minute, but time asleep doesn't count. A faster climb can
  keep a segment from ending until it levels off. It starts one at just over 4 dB in 10 s if it's in
  one band, 2.5 dB if it's in four, and 2 dB if it's in dozens. In trials with noise it took up to
  1.5 dB more.
- A faint rise or pulse that starts nothing can keep a segment going, so one drip or call can keep
  minutes.

### Clicks

- `shortest_activity` is measured from the onset to the offset, even if a hole or the end of the
  stream cut the sound short. Pauses and holes inside it count, and the lead-in and tail don't.
- A length is in whole frames, and a long analysis window stretches a click over several.
- The gap joins sounds first, so a click that's close to a call stays part of it. **Clicks that come
  closer together than the gap can still add up to a segment.**
- What's left out doesn't cut a lead-in or a tail short, so those may have a click in them.
- In single bins, the noise beside a loud click can add up to `smoothing - 1` frames to each end of
  it. Of 600 drips of 10 ms, a setting of 50 ms kept none in 32 bands of 8 bins each, but 133 in 32
  single bins and 528 in 256. So use wider bands, or a setting of twice `smoothing` frames, which
  kept 2 at most. A large `smoothing` lets drips through in wide bands too.
- Until activity is known to be long enough, `ongoing()` doesn't report it and `keep_from()` holds
  its audio. That can take `shortest_activity` and the gap. If it began in the tail of the segment
  before, that one waits too.

### Lost input

- Only a band's real readings count toward `absorb_time`. Once it has been lost for `hold_time`, it
  begins again as at the start of a stream.
- Once a band has been lost for as long as the gap, a sound from before the loss doesn't help its
  later readings to count. They have to be loud enough by themselves.
- Only a hole marks an edge as clipped, so a call that's cut short by a loss in its own band alone
  isn't marked.

### Time and memory

- Time goes by the number of readings and the smoothing, so a large `smoothing` is slow. A skip of
  any length takes no longer than a push of about `smoothing` frames. bench/main.stet takes about
  20 s and 2 MB for a day of 32 bands at 100 frames a second.
- Memory doesn't grow with the stream. Each band takes about 1 KB, and 70 to 140 bytes for each
  frame of `smoothing`, which is about 1.5 KB with the default. There's no limit on `bands`, and a
  number that memory can't hold ends the program.

## What's proved

These hold of what `push`, `skip` and `finish` return, however the stream is divided among them.
The claims are on the calls in activity.stet and in promises/, where streams.stet is the place to
start.

- *Evidence* is how far a band stands above its threshold in one frame, and a *pause* is a run of
  frames in which no band has any. So a sound that has been absorbed counts as a pause.
- An *average* is the mean of `smoothing` real readings in a row, since the band last forgot its
  noise. A *recent* one is from within 7/8 × (`absorb_time` - (`smoothing` + 7) frames).
- A band's `absorb_time` counts only its real readings, and levels are rounded to 0.01 dB.

**It isn't proved that noise is told from sound.** The rules on positions and bands take the
evidence as given. Those on readings put only wide bounds on it, which would allow ordinary noise to
be kept and its bands to be listed, or a sound of 20 dB to be missed.

**Positions**
- Segments come out in order and never overlap.
- Each has exactly its lead-in and tail, rounded up to whole samples, unless a neighbor, a hole or
  an end of the stream is in the way. What's left out is never in the way.
- A segment's activity begins with a frame whose evidence adds up to the margin, and ends with one
  that has some, on their exact samples.
- No segment's activity is shorter than `shortest_activity`. Every frame whose evidence adds up to
  the margin is in a segment's activity, unless the activity from that frame on is shorter than
  that.
- A pause that's shorter than the gap never splits a segment, and any other does. A hole counts as
  a pause.
- No segment starts or ends in a hole. Each has the exact count of its samples in holes, and its
  onset or offset is marked as clipped just when it's next to one.

**Bands**
- A segment lists just the bands that had evidence during its activity, and there's at least one.
  Each is there once, with its greatest strength in that time. They're strongest first, and then by
  number, and `strength_db` is the first one's.

**Readings**
- A lost reading is never evidence.
- A band has evidence only where its reading, and an average that includes it, are more than the
  margin above its lowest average from within `absorb_time`.
- A loud frame is kept and its band is listed, however rough the noise. A frame is *loud* if its
  reading, and an average that includes it, are far enough above the band's lowest recent average.
  The average that includes it has to be complete by `smoothing - 1` frames later, counting lost
  ones. If the frame comes within an average of a loss as long as the gap, that average has to be
  far enough whatever came before its last such loss. If `shortest_activity` is more than a frame,
  it has to be among loud frames, in any bands, that span that long with no break that reaches the
  gap.
- For `detect`, with the default margin and a smoothing of 8 or more, 21.3 dB is far enough, if one
  band stays that loud for `shortest_activity`.
- For `detect`, a lasting rise is absorbed in time if it's perfectly steady. Once every band's
  readings stay exactly the same, activity ends less than `absorb_time` later. If some of them are
  lost, only a band's real ones count toward that time.

**Calls**
- A push is refused exactly when it has part of a frame, a reading that's negative or isn't finite,
  or more samples than an Int can count. It then changes nothing.
- A skip is refused exactly when it's negative, or makes more samples than an Int can count. It then
  changes nothing, and nor does a skip of 0. Any other leaves each band's `noise_db` as it was, or
  makes it none.
- Settings are accepted if their counts are at least 1, their times aren't negative and fit in an
  Int of samples, `absorb_time` is at least `smoothing + 7` frames and `margin_db` is from 0.01 to
  6,000. With such settings, `detect` refuses just what a first push would.
- No later segment starts before `keep_from()`.
- `ongoing()` is the activity of the frames judged so far, once that's long enough. The next segment
  has the same start and onset, and an offset that's no earlier.
- A segment is returned by the time its gap and tail have been judged. If activity begins in its
  tail, it may wait until `shortest_activity` and the gap have been judged from there.
- `noise_db(band)` is none just until the band has had `smoothing` real readings, since the stream
  began or it was last lost for `hold_time`.
- After that it's no lower than the band's lowest average from within `absorb_time`, so lost input
  can't drag it down. Nor is it far above the lowest recent one, but that bound is loose: 17.3 dB
  with a smoothing of 8 or more.
- No index, sum or contract can fail, except that `noise_db` checks its band as it runs and panics
  for one that doesn't exist, and counts of frames are checked for overflow. Running out of memory
  isn't covered.

## What's only tested

The proofs take the floating-point steps as they are: a power's level, a mean and a level's
decibels. They put bounds on a band's noise and threshold, and don't say where between those they
lie. So these are only tested:
- Those steps are right, from the smallest power to the largest, and an average lies between its
  readings.
- A rise that's noisy, or wavers by less than the margin, is absorbed in time. One that swings
  slowly by more may never be. A smooth climb is kept only at the rates above.
- An unbroken sound is kept for the times under Long sounds. The seven eighths is proved only for
  one that's 21.3 dB above the average just before it.
- Sounds a few decibels over the noise are found, and loud ones on their exact frames. That
  includes sounds among louder ones, beside a chirp, and just after the background falls.
- Steady noise isn't kept. That's a matter of chance: in an hour of 50 single bins, trials gave no
  false segments, even when the frames overlapped by half. The tests include narrow filters, noise
  that rings, and absorb times of hours. slow/radio.stet tries 1,024 bins at 10,000 frames a second.
- `noise_db` is near the noise's mean, and so a strength is near the sound's.
- The size of the pushes makes no difference, and nor does how a hole is divided among skips and
  zeros.
- Through a loss that's shorter than `hold_time`, `noise_db` is exactly as if it had been cut out.
- `keep_from()` is as late as the frames judged so far allow. A segment whose tail stops at a hole
  is returned once that and its gap have been judged.
- A stream's segments are those that it has with a `shortest_activity` of 0, less the short ones,
  apart from their lead-ins and tails. The proofs are about one run, and don't compare two.
- A huge skip returns at once.
- A bad setting is refused by its name.

tests/plain.tests is a slow version of the whole package. On generated streams and settings, all
that a detector says after each push or skip has to equal what that says. It has the same noise
formulas, so it catches a slip in them, and can't show that they're well chosen.
