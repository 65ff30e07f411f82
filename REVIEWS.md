# Reviews

## 2027-01-09, of 95165b4

Unless it says otherwise, a case has one band, 16,000 samples a second, 160 in a frame and the
default settings. The background reads 1, and a call or a drip reads 1,000.

### What was tried
From a caller that isn't committed, these found nothing wrong:
- 3,000 random streams and settings with holes. Each was run whole, in pieces with skips and refused
  calls, with its bands reversed, and with a `shortest_activity` of 0. The answers agreed, and
  `ongoing()` and `keep_from()` took nothing back.
- Hours of 50 bands of noise whose frames are independent, with absorb times from 3 s to an hour.
- Noisy rises, slow climbs, falls, hums that stop, and known calls from 6 dB up.
- Extreme settings and readings, a stream of nearly 2^63 samples, 50,000 tied bands and 300,000
  segments.

### Bug: steady noise is kept when one frame's reading resembles the next
- **Input:** ten minutes of steady white noise and nothing else, through 26 third-octave filters
  from 20 Hz to 6.3 kHz (two-pole band-passes with a Q of 4.32). A reading is a filter's mean square
  over one frame, and the frames don't overlap.
- **Right answer:** no segments, or next to none. Rule 5 in NOTES.md says that steady noise isn't
  kept, and SPEC.md that there's no threshold to set. README.md warns only of single bins and of
  frames that overlap.
- **What it did:** it gave 274 segments of up to 12 dB, and kept 40% of the stream. Two other seeds
  kept the same share. The bands were those up to 200 Hz. With 59 real calls added at 3 kHz, 57 of
  their segments also blamed other bands.
- It kept 63% with an `absorb_time` of a minute, 40% with a `shortest_activity` of 50 ms, 19% with a
  `smoothing` of 32, and 0.8% with a `margin_db` of 4.
- One band is enough. The 31.5 Hz band alone gave 72 segments. A meter that's read three times for
  each update gave 125, and kept 86%. In a test, that one is
  `detect(settings_for(1), Scene.noisy(1, 20_000, 1).readings.flat_map(x => [x, x, x]))`.

### For the owner to decide
Each of these was seen, and may be wanted. The first three lose sound without warning.
1. **Should a song with short pauses be absorbed?** Notes of 20 frames with pauses of 5, in frames
   300 to 3299, are kept only up to 1245, so 20 s of 30 are lost. With pauses of 8 all of it is
   kept. README.md warns only of an *unbroken* sound, and doesn't say that a pause under `smoothing`
   frames is no break. Nor does such a pause end a sound that's going when the stream starts. With
   pauses of 7 and no noise, the song is absorbed and then comes back: 300..1247, and 1678..3290 at
   5 dB.
2. **Should a call at the start, or on waking, be kept?** After a skip of `hold_time`, which is only
   10 s by default, a call of 50 frames gives nothing. That's settled. But so does one that begins
   in frame 7, where NOTES.md names only frames 0 to 6. One in frame 8 is found, and reads 19.6 dB
   for 30.
3. **Should a call that a hole cuts up be left out?** With a `shortest_activity` of 50 ms, a call of
   380 ms whose middle 300 ms are skipped gives nothing. The ticket asks for that.
4. **Should a faint rise let one drip keep a long clip?** With 50 ms, a drip in frame 1500, on a
   background that climbs by 2.5 dB in each 10 s, keeps all 45 s to the end of the stream. A drip in
   frame 1100, after another band rose by 3 dB in frame 1000, keeps 9 s. Neither rise is kept alone.
5. **Are wider bands enough against drips?** With 50 ms and 32 bands of 8 bins, 0 to 3 of 600 drips
   were kept. But it was about 20 with a `smoothing` of 16, and about 290 with 32. README.md gives
   this trouble only for single bins. Its other cure, twice `smoothing` frames, did work.
6. **Should a background that throbs be absorbed?** One that swings smoothly by 3 dB once a second,
   in four bands, gives a segment each second for good. In one band, 5 dB twice a second gives one
   segment that never ends. Crackle is often kept too, and from less than NOTES.md's 15 dB: with one
   frame in 20 raised by 12 dB, 37% was kept.
7. **Should a brief dip cost a whole `absorb_time`?** A dip of 20 dB for 200 ms makes the next 9.6 s
   of plain background a segment of 17 dB, and `zero_is_lost` doesn't help. Counts in which 0 is
   real meet this too: steady Poisson counts with a mean of 1 were 25% kept, at 3,294 dB.
8. **Is a large `smoothing` fast enough?** Ten minutes of 32 bands took 0.1 s at 8, 2.7 s at 800 and
   23 s at 8,000.

The other gaps that README.md names are as it says. Two drips 290 ms apart make a segment, a call
that's cut short by a loss in its own band isn't marked, and 10^13 bands end the program.

## 2027-01-09, a second review, of 7ed7893

The code is as it was for the first review, so that one's bug is still there. Cases have the same
defaults as above. The noise has independent frames, and is made as `Scene.noisy` makes it.

### What was tried
From a caller that isn't committed, these found nothing wrong:
- Adding the package to a new program, README.md's two examples, `stet prove deps` and a release.
  Four detectors in a list, pushed a frame at a time for an hour, and `detect` in several tasks.
- 1,800 fresh starts in noise, with up to 1,024 bands and a `smoothing` from 1 to 32. They gave one
  false segment.
- 3,000 streams of rises, falls and dips, in which a `margin_db` of 4 never kept more than 2 did.
- A day of 32 wide bands with an `absorb_time` of ten minutes, which gave no false segment.

Whole days of single bins, and a radio's frame rates, found the bug.

### Bug: steady noise in single bins is kept when `absorb_time` is many frames
This isn't the first review's bug, since no frame here resembles the next.
- **Input:** ten minutes of steady noise in one bin, with an `absorb_time` of ten minutes:
  `detect(Settings { ..settings_for(1), absorb_time: 10m }, Scene.noisy(1, 60_000, 1, 522_897).readings)`.
  That seed is the worst that a search of 600,000 found. The larger cases below need no search.
- **Right answer:** no segments, or next to none, and a `noise_db` near 0. Rule 5 in NOTES.md says
  that steady noise isn't kept. README.md says that `noise_db` is near the noise's mean, and asks
  single bins for an `absorb_time` of "several hundred frames or more", with no upper limit.
- **What it did:** it gave 43 segments of up to 9 dB, and kept 34 s. Halfway through, `noise_db` was
  -4.74, though the readings' mean is 1.00. With an `absorb_time` of 10 s it gave one segment.
- **A radio meets it with the default settings.** Take two minutes of 1,024 bins at 10,000 frames a
  second, as from a receiver of 10 million samples a second. Seeds 1, 2 and 3 kept 20%, 13% and 15%
  of pure noise, and each had a segment of about 15 s. With 12 bursts of 0.5 s and 20 dB in one bin,
  it kept 40 s where 9.6 s is right. One burst's activity lasted 16 s, and listed 21 bands.
- A day of 256 bins at 100 frames a second gave 158 and 29 false segments for seeds 1 and 2, with an
  `absorb_time` of ten minutes. Seed 1 gave 8 with the default.
- With a `margin_db` of 4, the one bin kept nothing, and nor did the radio or the day with seed 1.
  Nor did that radio with a `smoothing` of 16.

### For the owner to decide
Each of these was seen, and may be wanted. The first two can lose sound without warning.
1. **Should a short `absorb_time` cut a sound so early?** README.md's table says that an unbroken
   sound lasts about seven eighths of it. With a reading a minute, one is cut after 7 minutes of an
   `absorb_time` of 22, and after 15 of 30. Only the section on proofs allows for that.
2. **Should `shortest_activity` allow for the length of a frame?** With 50 ms, in one wide band of
   audio through a Hann window of 512 samples and a hop of 256, 51 of 200 tones of 50 ms and 10 dB
   were left out. All were found at 0. With a window of 1,024, 133 of 200 drips of 10 ms were kept at
   a hop of 256, and 160 at 512. README.md warns of neither.
3. **Should a faint pulse keep a segment from ever ending?** Band 1 is 3 dB up for 20 frames in each
   40, which alone gives no segment. One call in band 0, in frames 2000 to 2049, then gives activity
   from 2000 to 29940, where the pulses stop. So half a second keeps 279 s.
4. **Should a slow climb be kept by a recorder that sleeps?** Take README.md's `hold_time` of ten
   minutes, and wake for 5 s after each sleep of five minutes. A background that climbs by 1 dB a
   minute has 55 of its 60 s kept. README.md says that a climb under 12 dB a minute never is, and
   doesn't say there that time asleep doesn't count. With the default `hold_time`, none is kept.
5. **Should a sound before a sleep make a segment after it?** With that `hold_time`, a sound of 30 dB
   in every band runs up to a skip of five minutes, and only noise follows. A false segment of up to
   12 dB came on waking in 196 of 200 trials with 256 single bins, 41 with 32, and none with 32 wide
   bands. NOTES.md says that this may happen, but not that it's usual.
6. **Should the same noise in several bands add up?** Four hours of 64 single bins gave no segment.
   With each bin given twice, as for a mono source in stereo, it gave 1, and with 8 copies, 13.
