# Notes

## Rules that always hold
1. My segments come out in order, and no sample is in two of them.
2. A segment's positions are exact, even after a hole, and it never starts or ends in one. It holds
   its activity, with the lead-in and tail that I chose, cut short only by a neighbor, a hole or an
   end of the stream. What's left out isn't a neighbor.
3. A pause shorter than my gap never splits a segment, whether or not it has a hole in it.
4. A lasting steady rise in the background stops counting as activity within the absorb time. That
   runs from when it levels off, and counts only the band's real readings.
5. What clearly stands above the noise is never dropped, unless its activity is shorter than I asked
   for. That holds beside a sound that's too faint to be kept, within README.md's limit on chirps.
6. Steady noise isn't kept, however long my absorb time, unless it's as slow as README.md says, or
   itself spans the 21.3 dB that's proved to be kept.
7. It makes no difference how I divide the stream into pushes, or a hole among skips and, with
   `zero_is_lost`, zeros. A refused push or skip changes nothing.
8. A segment names just the bands that stood out during its activity, and there's at least one.
9. What `ongoing()` and `keep_from()` tell me is never taken back by a later segment, or by one
   that's left out.
10. Lost input is never taken for a sound, and never lowers my floor. Once a band has been lost for
    as long as the gap, no sound from before that helps its later readings to count.
11. `shortest_activity` leaves out just the segments whose activity is shorter than that, and never
    changes another's onset, offset, strength or bands.

## Other rules
- A band's first `smoothing - 1` real readings are never activity, since there's no floor yet. Its
  first `smoothing` make that floor, so a sound that begins in any of them can be background until
  its first pause of `smoothing` frames. With the defaults, a call needs 8 frames of background
  before it. It's the same after the band has forgotten its noise.
- A frame is judged by the averages that are complete `smoothing - 1` frames later, counting lost
  ones. So a sound that begins just before a loss has fewer averages, and has to be louder.
- After a loss as long as the gap, the band's noise stands in for the earlier readings in the
  averages that later ones are judged by. So a sound that's heard for a few frames between two such
  losses counts as a sound of that length. The noise itself is still measured across the loss.
- Without `zero_is_lost`, 0 is a real reading, at -3,300 dB. After `smoothing` zeros in a row the
  floor is there, so whatever follows is one segment until it's absorbed.
- However many channels a stream has, it gets one series of segments.
- While little is known of the noise's roughness, sounds have to be louder, up to the bound in
  README.md. That's so for a few dozen frames after the stream starts or the background falls, when
  `absorb_time` is under about 100 frames, and when a band's pauses are all under about 20 frames.
- In a band that's never quiet for long, or whose background has just fallen, `noise_db` reads high
  and strengths read low, by about 1 dB in a wide band and up to 6 dB in a single bin. For the
  first second or so after a fall, it can be twice that.
- In rough noise, a sound that keeps coming and going just under the threshold counts as part of the
  noise.
- If steady noise itself spans 21.3 dB, its peaks are kept until the low is forgotten. A single bin
  has a low that's deep enough, about 16 dB under its mean, once in tens of billions of frames, and
  rougher or slower noise sooner. A higher `margin_db` cures it.
- If a tail and the next lead-in both want a sample, the tail gets it. A tail stops at the next
  segment's onset.
- A peak of the noise can count as part of a sound if one average has both, so in noise an edge may
  be up to `smoothing - 1` frames further out. One within the gap prolongs a segment. A single bin
  has about one in ten hours, so with hundreds of bins and a gap of minutes, raise `margin_db`.
  Averages reach across a hole that's shorter than the gap, so such a peak may be on its far side.
- A strength is that of an average, so a sound that's shorter than the smoothing reads low.
- `margin_db` is rounded to 0.01 dB.
- A segment doesn't wait for the rest of its tail once the next one is long enough to keep.
- There's no limit on a segment's length.
