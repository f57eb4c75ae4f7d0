# Notes

## Rules that must always hold
1. **Even spacing.** Points are evenly spaced, and no position is skipped or repeated.
2. **A stopped car adds no road.** Only the wheel's pulses make the profile longer.
3. **Short bridges only.** Missing laser readings are bridged only up to the chosen length.
4. **Honest roughness.** An invalid stretch never contributes to a roughness figure.
5. **Slow is marked.** Road that was driven too slowly is never passed off as measured.
6. **The road, and not the car.** Neither the car's bouncing nor the accelerometer's drift shows up
   as road.
7. **Drives agree.** Away from a run's ends, a clearly notable bump is listed once, at much the same
   height, wherever the drive began. The exceptions are road that's mostly patches and a bent patch,
   which are among [the limits of the list of bumps](README.md#the-list-of-bumps).
8. **Batches don't matter.** The same readings give the same profile, and the same points give the
   same samples and parts, however they're batched and interleaved. A batch that's refused changes
   nothing.
9. **Safe to play.** A rig signal starts and ends at 0, and never goes beyond the rig's travel.
10. **Nothing is left out silently.** Road that a signal leaves out is always listed, and its heights
    never reach the signal.
11. **One signal.** No sample is skipped or repeated.
12. **True to scale.** Whatever is played is the road times the chosen height scale, the same at
    both wheels and from start to end.
13. **Any saved point is safe.** Whatever a saved point holds, the C++ wrapper takes or refuses it,
    and it never stops the program.

## Other rules that a user would notice
### Readings and points
- The road starts at the first pulse. Point n stands for the road from n to n + 1 spacings, and its
  position is the middle of that. Less than a spacing at the end of a drive gives no point.
- A laser gap runs from one good reading to the next, whether those between were NaN or never came.
  One of exactly `max_bridge_m` is bridged. One at the start or end of a drive, or beside a slow
  stretch or an acceleration gap, isn't.
- A point is `no_laser` if a long gap takes all of it, or more of it than `max_bridge_m`. If a long
  gap would still leave no invalid point, the one in which it ends is `no_laser`.
- The IRI's simulated car carries on from one section to the next.
- A laser distance beyond 10 m either way, or an acceleration beyond 10,000 m/s², is taken for a
  mistake, and its batch is refused.
- `finish` may be called more than once, on a Profiler or a RigSignal. After it every batch is
  refused, even an empty one, so a new drive needs a new Profiler.

### Bumps
- A rise or a dip is notable if it's at least `bump_height_m` from the median of the road around it,
  once that road's slope is taken out. It lasts while the road is at least half as far from the
  median. Its height is that of its tallest point, and it's listed in the section where it peaks.
- The road around a point reaches `bump_length_m` to each side, and then 0.15 m or two spacings more,
  whichever is greater. So a lone bump or dip of up to that length is listed at its height, wherever
  its edges fall. At a spacing of under 38 mm, the median takes points that are up to 75 mm apart.
- Near another edge, the median can jump to a patch's own level and back, and so cut it in
  fragments. Two notable fragments are one entry if the road between them stays half of
  `bump_height_m` from the road around each one's peak, and from a line between those two levels.
  The second has to start within the road around the first's peak. The entry spans both and has the
  taller one's peak, and its section waits until it's whole.
- A `bump_length_m` of more than half the cutoff is refused under its own name, unless the cutoff is
  out of its range too.

### The rig signal
- A length among the settings is checked as it's given, before it's rounded to a nanometer.
- The height scale multiplies heights, and no length. A scaled height counts to the nearest
  picometer, so 0.1 m at a scale of 3 is exactly 0.3 m.
- A point is playable if it's valid, and its scaled height is at most the travel before any fade.
- A piece is an unbroken run of playable points, whatever the sections. The pieces that are played
  are laid end to end from 0.
- Where a point's middle is d from its piece's nearer end, and d is less than the fade, its height
  is multiplied by (1 − cos(π d / fade)) / 2. The track is level across each point, and is 0 beyond
  both ends. Its heights and the samples' are kept to a picometer.
- The step is speed / rate, and the patch is the greatest of the contact length, the step and the
  spacing. Sample n, from 0, has the time n / rate. Its front is the track's mean over the patch
  that ends n steps along, and its rear is the same, a wheelbase farther back. That place is rounded
  to a nanometer, and the step isn't, so rounding doesn't add up.
- The last sample is the first whose rear patch starts at or past the track's end. An empty track
  has no samples.
- A sample is ready once every point under its front patch is settled. A point is settled once its
  piece is two fades long and has gone a fade past the point's middle, or has ended. That's so even
  for a height of 0, which no fade would change.
- Neighbors with the same fate make one part, even if they're invalid for different reasons. A part
  is ready once the point after it has come, or the signal has ended.
- A part's meters come from its points' numbers and the spacing setting. A played part's start time
  is the track before it divided by the speed.
- The first point may have any number from 0 up, and each later one must be the next.
- An invalid point's height is ignored. The C++ wrapper counts a height as missing if its `is_some`
  byte is neither 0 nor 1.
