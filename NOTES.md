# Notes

## Open questions
- **What is a position?** The spec gives no format. Here it's metres east and north on a flat grid,
  such as UTM, so that distances are exact. Latitude and longitude have to be projected first.
- **Which straight line?** Distance is measured to the segment between two kept points, and not to
  the endless line through them. Otherwise the far end of a trip out and back could be dropped,
  though it's nowhere near the finished track.

## Rules that must always hold
1. The finished track is the same, byte for byte, wherever the kills and power cuts fell.
2. Every dropped point lies within the chosen distance of the finished track, and both endpoints
   stay.
3. A step that keeps dying gets shorter, down to a single point, and a saved step makes the next
   one longer.
4. If the power lasts long enough for one point, the job advances. Nothing that a run has to do
   in one go grows with the track, and saved work isn't done again.
5. No step starts until its note is on the disk, so every death in a step is counted.
6. Nobody ever sees half a published track, or one that mixes two tracks or two distances.
