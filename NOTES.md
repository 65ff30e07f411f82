# Notes

## Open questions
- **Must 16 dB be enough beside a chirp, a second after the background falls?** It's promised for
  each alone. With both, a call may need 19 dB, and README.md gives that as part of the limit on
  chirps. Lowering the threshold sooner would let more of a narrow filter's peaks count.

## Rules that always hold
1. My segments come out in order, and no sample is in two of them.
2. A segment's positions are exact: it holds its activity, with the lead-in and tail that I chose,
   cut short only by a neighbor, a hole or an end of the stream. What's left out isn't a neighbor.
3. A pause shorter than my gap never splits a segment, whether or not it has a hole in it.
4. A lasting steady rise in the background stops counting as activity within the absorb time. That
   runs from when it levels off, and counts only the band's real readings.
5. What clearly stands above the noise is never dropped, unless its activity is shorter than I asked
   for. Steady noise isn't kept, however long my absorb time, unless it's as slow as README.md says,
   or itself spans the 21.3 dB that's proved to be kept.
6. How I divide the stream into pushes makes no difference, and a refused push or skip changes
   nothing.
7. A segment names just the bands that stood out during its activity, and there's at least one.
8. What `ongoing()` and `keep_from()` tell me is never taken back by a later segment, or by one
   that's left out.
9. Lost input is never taken for a sound, and never lowers my floor. Once a band has been lost for
   as long as the gap, no sound from before that helps its later readings to count.
10. No segment starts or ends in a hole, and positions after one are exact.
11. It makes no difference how I divide a hole among skips, or, with `zero_is_lost`, among skips and
    zeros.
12. I'm never given a segment whose activity is shorter than `shortest_activity`.
13. That setting never costs me activity that's long enough, and never changes its onset, offset,
    strength or bands. At 0 it changes no answer.
14. A sound that's too faint to be kept doesn't cost me calls that are as loud as README.md
    promises, within its limit on chirps.

## Other rules
- A band's first `smoothing - 1` real readings are never activity, since there's no floor yet. A
  sound that begins in them, or before, is background until its first pause of `smoothing` frames.
  It's the same after the band has forgotten its noise.
- Each frame is judged `smoothing - 1` frames late, counting lost ones, by the averages that are
  complete by then. So a sound that begins just before a loss has fewer averages, and has to be
  louder.
- After a loss as long as the gap, the band's noise stands in for the earlier readings in the
  averages that later ones are judged by. So a sound that's heard for a few frames between two such
  losses counts as a sound of that length. The noise itself is still measured across the loss.
- A band forgets its noise on the first frame that makes its loss last the hold time, and `noise_db`
  is none from then. One real reading starts the count again.
- Without `zero_is_lost`, 0 is a real reading, at -3,300 dB. After `smoothing` zeros in a row the
  floor is there, so whatever follows is one segment until it's absorbed. A brief dip does the same.
- Each band of each channel is a band of its own, and the stream gets one series of segments.
- While little is known of the noise's roughness, sounds have to be louder, up to the bound in
  README.md. That's so for a few dozen frames after the stream starts or the background falls, when
  `absorb_time` is under about 100 frames, and when a band's pauses are all under about 20 frames.
- In a band that's never quiet for long, or whose background has just fallen, `noise_db` reads high
  and strengths read low, by about 1 dB in a wide band and up to 6 dB in a single bin. For the
  first second or so after a fall, it can be twice that.
- In rough noise, a sound that keeps coming and going just under the threshold counts as part of the
  noise. Beside a chirp of up to 8 dB whose pauses last 10 frames, 16 dB is still enough, except
  just after the background falls. Beside a louder or quicker one, a call may have to be 10 dB
  louder than the chirp, up to the proved bound.
- If steady noise itself spans 21.3 dB, the proved rule wins, and its peaks are kept until the low
  is forgotten. A single bin has a low that's deep enough, about 16 dB under its mean, once in tens
  of billions of frames, and rougher or slower noise sooner. A higher `margin_db` cures it.
- Crackle whose clicks are 15 dB or so above the noise between them is often kept, however steady.
- If a tail and the next lead-in both want a sample, the tail gets it. A tail stops at the next
  segment's onset.
- A peak of the noise can count as part of a sound if one average has both, so in noise an edge may
  be up to `smoothing - 1` frames further out. One within the gap prolongs a segment. A single bin
  has about one in ten hours, so with hundreds of bins and a gap of minutes, raise `margin_db`.
  Averages reach across a hole that's shorter than the gap, so such a peak may be on its far side.
- A strength is that of an average, so a sound that's shorter than the smoothing reads low. Levels
  and `margin_db` are rounded to 0.01 dB.
- Bands of equal strength are listed by their number.
- A segment is returned once its gap and tail have passed, plus `smoothing - 1` frames, or as soon
  as the next one is long enough to keep. If activity begins in its tail, it waits until that's kept
  or left out. A tail that stops at a hole has passed once the hole's first frame has. There's no
  limit on a segment's length.
- A lead-in or a tail stops at the nearest hole, however short, and doesn't go on beyond it. An end
  of the stream doesn't count as clipping.
