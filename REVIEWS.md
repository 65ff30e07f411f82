# Reviews

## 2027-01-09, of 95165b4

Unless it says otherwise, a case has one band, 16,000 samples a second, 160 in a frame and the
default settings. The background reads 1, and a call or a drip reads 1,000.

### What was tried
From a caller that isn't committed, these found nothing wrong:
- 3,000 random streams and settings with holes. Each was run whole, in pieces with skips and refused
  calls, with its bands reversed, and with a `shortest_activity` of 0. The answers agreed, and
  `ongoing()` and `keep_from()` took nothing back.
- Hours of 50 bands of noise whose frames are independent, with absorb times from 3 s to an hour.
- Noisy rises, slow climbs, falls, hums that stop, and known calls from 6 dB up.
- Extreme settings and readings, a stream of nearly 2^63 samples, 50,000 tied bands and 300,000
  segments.

### Bug: steady noise is kept when one frame's reading resembles the next
- **Input:** ten minutes of steady white noise and nothing else, through 26 third-octave filters
  from 20 Hz to 6.3 kHz (two-pole band-passes with a Q of 4.32). A reading is a filter's mean square
  over one frame, and the frames don't overlap.
- **Right answer:** no segments, or next to none. Rule 5 in NOTES.md says that steady noise isn't
  kept, and SPEC.md that there's no threshold to set. README.md warns only of single bins and of
  frames that overlap.
- **What it did:** it gave 274 segments of up to 12 dB, and kept 40% of the stream. Two other seeds
  kept the same share. The bands were those up to 200 Hz. With 59 real calls added at 3 kHz, 57 of
  their segments also blamed other bands.
- It kept 63% with an `absorb_time` of a minute, 40% with a `shortest_activity` of 50 ms, 19% with a
  `smoothing` of 32, and 0.8% with a `margin_db` of 4.
- One band is enough. The 31.5 Hz band alone gave 72 segments. A meter that's read three times for
  each update gave 125, and kept 86%. In a test, that one is
  `detect(settings_for(1), Scene.noisy(1, 20_000, 1).readings.flat_map(x => [x, x, x]))`.

### For the owner to decide
Each of these was seen, and may be wanted. The first three lose sound without warning.
1. **Should a song with short pauses be absorbed?** Notes of 20 frames with pauses of 5, in frames
   300 to 3299, are kept only up to 1245, so 20 s of 30 are lost. With pauses of 8 all of it is
   kept. README.md warns only of an *unbroken* sound, and doesn't say that a pause under `smoothing`
   frames is no break. Nor does such a pause end a sound that's going when the stream starts. With
   pauses of 7 and no noise, the song is absorbed and then comes back: 300..1247, and 1678..3290 at
   5 dB.
2. **Should a call at the start, or on waking, be kept?** After a skip of `hold_time`, which is only
   10 s by default, a call of 50 frames gives nothing. That's settled. But so does one that begins
   in frame 7, where NOTES.md names only frames 0 to 6. One in frame 8 is found, and reads 19.6 dB
   for 30.
3. **Should a call that a hole cuts up be left out?** With a `shortest_activity` of 50 ms, a call of
   380 ms whose middle 300 ms are skipped gives nothing. The ticket asks for that.
4. **Should a faint rise let one drip keep a long clip?** With 50 ms, a drip in frame 1500, on a
   background that climbs by 2.5 dB in each 10 s, keeps all 45 s to the end of the stream. A drip in
   frame 1100, after another band rose by 3 dB in frame 1000, keeps 9 s. Neither rise is kept alone.
5. **Are wider bands enough against drips?** With 50 ms and 32 bands of 8 bins, 0 to 3 of 600 drips
   were kept. But it was about 20 with a `smoothing` of 16, and about 290 with 32. README.md gives
   this trouble only for single bins. Its other cure, twice `smoothing` frames, did work.
6. **Should a background that throbs be absorbed?** One that swings smoothly by 3 dB once a second,
   in four bands, gives a segment each second for good. In one band, 5 dB twice a second gives one
   segment that never ends. Crackle is often kept too, and from less than NOTES.md's 15 dB: with one
   frame in 20 raised by 12 dB, 37% was kept.
7. **Should a brief dip cost a whole `absorb_time`?** A dip of 20 dB for 200 ms makes the next 9.6 s
   of plain background a segment of 17 dB, and `zero_is_lost` doesn't help. Counts in which 0 is
   real meet this too: steady Poisson counts with a mean of 1 were 25% kept, at 3,294 dB.
8. **Is a large `smoothing` fast enough?** Ten minutes of 32 bands took 0.1 s at 8, 2.7 s at 800 and
   23 s at 8,000.

The other gaps that README.md names are as it says. Two drips 290 ms apart make a segment, a call
that's cut short by a loss in its own band isn't marked, and 10^13 bands end the program.
