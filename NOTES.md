# Notes

## Open questions
- **Does "a lasting steady rise" include a fast climb?** A step up to a new level is activity until
  `absorb_time` has passed, and background from then on. A climb that gains less than the margin in
  each `absorb_time` is never activity. A faster one isn't absorbed until it levels off: it keeps a
  segment from ending, and at about twice the margin it starts one. Absorbing it would take a floor
  that follows the trend, which would also drop sounds that swell slowly.
- **Is a power of 0 silence, or lost input?** It's taken as a real reading, at -3,300 dB. After
  `smoothing` zeros in a row the floor is there, so whatever follows is one segment, with a huge
  strength, until it's absorbed. Any brief dip in the background does the same, with a smaller
  strength. So a recorder that loses its input should finish the stream and start another. Skipping
  zeros instead would drop sounds that have only digital silence between them.
- **Should a sound that's going when the stream starts be kept?** It's background until its first
  pause, and so is one that begins in the first `smoothing - 1` frames. Keeping it would mean holding
  back every answer for the first `absorb_time`.
- **Should `bands` have a limit?** It has none, so a number that memory can't hold ends the program.
  A caller that reads it from a file has to check it.
- **Does "no fixed threshold" rule out a sensitivity setting?** It's taken to mean that no absolute
  level is ever given. There's an optional `margin_db`, which is relative to the floor.
- **What is a channel?** Each band of each channel is passed as a band of its own, and the whole
  stream gets one series of segments. For separate segments, use a detector for each channel.

## Rules that always hold
1. My segments come out in order, and no sample is in two of them.
2. A segment's positions are exact: it holds its activity, with the lead-in and tail that I chose,
   cut short only by a neighbor or an end of the stream.
3. A pause shorter than my gap never splits a segment.
4. A lasting steady rise in the background stops counting as activity within the absorb time.
5. What clearly stands above the noise is never dropped, and steady noise isn't kept.
6. How I divide the stream into pushes makes no difference, and a refused push changes nothing.
7. A segment names just the bands that stood out during its activity, and there's at least one.
8. What `ongoing()` and `keep_from()` tell me is never taken back by a later segment.

## Other rules
- The first `smoothing - 1` frames are never activity, since there's no floor yet.
- While little is known of the noise's roughness, sounds have to be louder, up to the bound in
  README.md. That's so for a few dozen frames after the stream starts or the background falls, when
  `absorb_time` is under about 100 frames, and when a band's pauses are all under about 20 frames.
- In a band that's never quiet for long, or whose background has just fallen, `noise_db` reads high
  and strengths read low, by about 1 dB in a wide band and up to 5 dB in a single bin.
- Crackle whose clicks are 15 dB or so above the noise between them is often kept, however steady.
- If a tail and the next lead-in both want a sample, the tail gets it. A tail stops at the next onset.
- A peak of the noise can count as part of a sound if one average has both, so in noise an edge may
  be up to `smoothing - 1` frames further out. One within the gap prolongs a segment. A single bin
  has about one in ten hours, so with hundreds of bins and a gap of minutes, raise `margin_db`.
- A strength is that of an average, so a sound that's shorter than the smoothing reads low. Levels
  and `margin_db` are rounded to 0.01 dB.
- Bands of equal strength are listed by their number.
- A segment is returned once its gap and tail have passed, plus `smoothing - 1` frames, or as soon as
  the next one begins. There's no limit on its length.
