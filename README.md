# activity

Cuts a stream of power readings into the segments that stand above its noise, while the background
rises and falls. It's for recorders of birdsong, machinery or radio energy. There's no threshold to
set, and the readings can be in any unit.

Add it with `stet add PATH/TO/THIS/FOLDER field/activity`, and then:

```stet
import field/activity { Detector, Settings }

fn main() {
  // Each frame has a power for two bands, and stands for 160 samples, or 10 ms.
  var detector = Detector.new(Settings { bands: 2, sample_rate: 16_000, hop: 160 })
  var segments = List<activity.Segment>()
  for frame in 0..500 {
    high = if 200 <= frame < 250 { 30.0 } else { 0.3 }
    segments.append(detector.push([5.0, high]))
  }

  segments.append(detector.finish())
  for segment in segments {
    band = segment.bands[0].band
    Console.print("{segment.start}..{segment.end}: {segment.strength_db} dB in band {band}")
  }
}
```

That prints `30400..43200: 20 dB in band 1`. demo/main.stet starts from audio, and
`stet run demo/main.stet` runs it.

## Calls

| Call | What it does |
|-|-|
| `Detector.new(settings)` | Starts a stream. It fails with the name of a bad setting. |
| `push(readings)` | Takes whole frames of linear powers (not decibels), and returns the segments that they complete. |
| `finish()` | Ends the stream, and returns the rest. |
| `keep_from()` | The first sample that a later segment could need. Drop the audio before it. |
| `ongoing()` | The segment that has begun, if any, so that a long one can be saved as it goes. |
| `noise_db(band)` | A band's present noise, in decibels above a reading of 1. |
| `detect(settings, readings)` | Does a whole recording in one call. |

A segment has `start..end`, the samples to keep, and `onset..offset`, the activity inside them.
Frame n stands for the samples `n * hop..(n + 1) * hop`. Its `bands` are those that stood out, each
with its peak above its own noise, strongest first, and `strength_db` is the first one's.

| Setting | Default | Meaning |
|-|-|-|
| `bands` | | Readings in a frame. With several channels, count every band of each. |
| `sample_rate`, `hop` | | Samples in a second, and in a frame. For a reading a minute, use 1 and 60. |
| `gap` | 300ms | A shorter pause never splits a segment, and any other does. |
| `lead_in`, `tail` | 100ms, 200ms | What's kept before and after the activity. |
| `absorb_time` | 10s | A lasting rise is background by this long after it began. So is any unbroken sound, from about seven eighths of this. |
| `smoothing` | 8 | Frames in an average. More finds fainter sounds, and fewer finds shorter ones. |
| `margin_db` | 2.0 | How far above the noise's peaks a band has to be. Raise it to keep less. |

The defaults find a sound that's about 6 dB above the noise in a wide band, and 12 dB in one bin of
a spectrum. Single bins are rough, so with those:
- keep `smoothing` at 8 or more, and `absorb_time` at several hundred frames or more
- set `margin_db` to 4 if the frames overlap by more than half
- leave out the bins at 0 Hz and at half the sample rate, which are rougher still.

## How it works

1. Each band's readings are averaged, and its floor is the lowest average in the oldest of eight
   staggered windows.
2. A minimum is below the noise's mean and far below its peaks. The band's threshold allows for
   that by how much its readings scatter in the quietest recent stretch, and adds the margin.
3. A reading is evidence as far as both it and an average around it pass the threshold. So edges
   stay sharp, and each frame is judged `smoothing - 1` frames late.
4. The bands' evidence is added up. A margin's worth starts a segment, and any keeps it going.

Memory doesn't grow with the stream, and time goes by the number of readings and the smoothing.
bench/main.stet takes about 15 s and 2 MB for a day of 32 bands at 100 frames a second.

## What's proved

- Segments come out in order and never overlap, however the stream is divided into pushes.
- The pause between two segments' activity is at least the gap.
- Each segment has exactly its lead-in and tail, rounded up to whole samples, unless a neighbor or
  an end of the stream is in the way.
- Given each frame's verdict, every frame that's strong enough to start a segment is in one. A
  segment's activity begins with such a frame and ends with one that has evidence, on their exact
  samples, and no frame within the gap after it has any.
- A push is refused exactly when it has part of a frame, a reading that's negative or isn't finite,
  or more samples than an Int can count. It then changes nothing.
- No later segment starts before `keep_from()`.
- A band's threshold is at least the margin above one of the averages in its longest window, and
  that window and an average together fit in `absorb_time`.

## What's only tested

Everything between the readings and a frame's verdict is floating-point code, and apart from that
last line it's only tested:
- A rise is absorbed in time, and a slow climb is never activity.
- Loud sounds are found on their exact frames, and a pause as long as the gap splits them. With the
  default smoothing and margin, one that stays 22 dB over the floor for 8 frames is kept however
  rough the noise.
- Steady noise isn't kept. That's a matter of chance: in an hour of 16 single bins, trials gave no
  false segments, and one when the frames overlapped by half.
- The strengths, the lists of bands, `ongoing` and `noise_db` are right, and the size of the pushes
  makes no difference.

Indexes and sums that aren't proved safe are checked as the program runs.
