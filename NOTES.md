# Notes

## Open questions
- **What is "a lasting steady rise"?** It's taken both ways. A step up to a new level is activity
  until `absorb_time` has passed, and background from then on. A climb that gains less than the
  margin in each `absorb_time` is never activity. A faster climb is, until it levels off.
- **Does "no fixed threshold" rule out a sensitivity setting?** It's taken to mean that no absolute
  level is ever given. There's an optional `margin_db`, which is relative to the floor.
- **What is a channel?** Each band of each channel is passed as a band of its own, and the whole
  stream gets one series of segments. For separate segments, use a detector for each channel.

## Rules that always hold
1. My segments come out in order, and no sample is in two of them.
2. A segment's positions are exact: it holds its activity, with the lead-in and tail that I chose,
   cut short only by a neighbor or an end of the stream.
3. A pause shorter than my gap never splits a segment.
4. A lasting steady rise in the background stops counting as activity within the absorb time.
5. What clearly stands above the noise is never dropped, and steady noise isn't kept.
6. How I divide the stream into pushes makes no difference, and a refused push changes nothing.
