# Notes

## Open questions about the spec
- **Should a patch be listed where patches cover most of the road around it?** Their tops are then
  the median. Of three that are 50 mm by 3 m, and 1 m apart, the middle one isn't listed, and the gaps
  beside it are, as dips. Where they cover almost exactly half, drives can disagree, so rule 13 doesn't
  hold there. Five drives disagreed about a patch in 6 or 7 of 100 random rows of four, and in no
  pair. They disagreed about listing the road between in up to 1 of 100 pairs. Judging a patch by its
  own edges would mend that, but would change what counts as notable.
- **Should a barely notable second entry on a bent patch be dropped?** Where waves or the drift filter
  bend a patch by more than half of `bump_height_m`, and there's another close by, its two ends can
  count as separate. With a bump length of 20 m, a pothole of 73 mm by 18 m came as 55 and 15 mm, and 2
  of 500 random pairs had such an entry. On rough road with the defaults, about 1 in 1,000 did.
  Dropping them would also drop small bumps from rough road that has no patches.

## Rules that must always hold
1. **Even spacing.** Points are evenly spaced, and no position is skipped or repeated.
2. **A stopped car adds no road.** Only the wheel's pulses make the profile longer.
3. **Short bridges only.** Missing laser readings are bridged only up to the chosen length.
4. **Honest roughness.** An invalid stretch never contributes to a roughness figure.
5. **Slow is marked.** Road that was driven too slowly is never passed off as measured.
6. **The road, and not the car.** Neither the car's bouncing nor the accelerometer's drift shows up
   as road.
7. **Batches don't matter.** The same readings give the same profile however they're batched and
   interleaved, and a batch that's refused changes nothing.
8. **Safe to play.** A rig signal starts and ends at 0, and never goes beyond the rig's travel.
9. **Nothing is left out silently.** Road that a signal leaves out is always listed, and its heights
   never reach the signal.
10. **One signal.** No sample is skipped or repeated, and the same points give the same samples and
    parts, however they're batched.
11. **True to scale.** Whatever is played is the road times the chosen height scale, the same at
    both wheels and from start to end. At a scale of 1, the setting changes no sample and no part.
12. **Any saved point is safe.** Whatever a saved point holds, it's taken or refused, and never
    stops the program.
13. **Drives agree.** Away from a run's ends, a clearly notable bump is listed once, at much the same
    height, wherever the drive began.

## Other rules that a user would notice
### The profile
- The road starts at the first pulse. Point n stands for the road from n to n + 1 spacings, and its
  position is the middle of that. Less than a spacing at the end of a drive gives no point.
- Pulses have no direction, so each one is a step forward. The logger has to leave out those from
  reversing, or from a sensor that chatters while the car stands.
- A stretch that was driven too slowly keeps its positions and has no heights.
- Speed is judged for each point, and exactly the minimum is fast enough. The pulses' times are
  taken as exact, so their jitter can mark road that's driven just above it. A stop marks every
  point that touches the road between its two pulses.
- The library isn't told the laser's rate. A step of up to 25 mm, or a spacing if that's less, is
  ordinary unless it has a NaN in it, even with a bridge of 0. A laser that steps farther needs a
  `max_bridge_m` at least as long as its step.
- A laser gap of exactly the chosen length is bridged.
- A gap at the start or end of a drive, or beside a slow stretch or an acceleration gap, isn't
  bridged.
- The default `max_acceleration_gap_s` is 12 ms, so that an accelerometer of 100 Hz works. A shorter
  dropout isn't marked, and can leave a few millimeters of false road. At 5 ms that's under 0.3 mm.
- Drift can't be wholly told from road in a short run, or when the speed wavers on a hill. Such road
  is still `measured`, with the errors that README.md gives. The default `min_run_m` is 20 m.
- The roughness figures are the International Roughness Index (IRI) and the RMS height.
- The IRI is given at any spacing, though it's about 16% low at 0.5 m.
- Bridged points are valid, and count toward the roughness figures.
- The IRI leaves out the first 11 m of each run of valid road, and carries on across sections.
- A rise or a dip is notable if it's at least `bump_height_m` from the median of the road around it,
  once that road's slope is taken out. So a sharp change of grade counts. A lone step from one level
  to another doesn't, and shows only in the heights and the roughness.
- The road around a point reaches `bump_length_m` to each side, and then 0.15 m or two spacings more,
  whichever is greater. So a lone bump or dip of up to that length is listed at its height, wherever
  its edges fall. That's the height of its tallest point, which is a mean over a spacing. At a
  spacing of under 38 mm, the median takes points that are up to 75 mm apart.
- A bump lasts while the road is at least half of `bump_height_m` from the median. Near another edge,
  the median can jump to a patch's own level and back, and so cut it in pieces. Two notable pieces
  are one entry if the road between them stays that far from the road around each one's peak, and
  from a line between those two levels. The second has to start within the road around the first's
  peak. The entry spans both and has the taller one's peak, and its section waits until it's whole.
- Level road between two square edges may be listed, once, as a dip between patches or as a bump
  beside a pothole. An entry may span only part of its level stretch.
- A patch may come out low or be missed if another is within 0.15 m or four spacings of it, or is
  close by when `bump_length_m` is under ten spacings. The points that their edges fall in then sway
  the median or the slope.
- The foot of a tall ramp that's nearly `bump_length_m` long is a change of grade, and may be listed.
  So may level road between two humps, as a dip, or as two that are barely notable.
- A `bump_length_m` of more than half the cutoff is refused by name, unless the cutoff is out of its
  own range. Near that limit the drift filter leaves a bump of about a tenth of a step's height, so a
  step of over 130 mm or so may still be listed.
- A bump is listed once, in the section where it peaks. One within `bump_length_m` of the end of a
  run may be missed or come out low, since there's little road beyond it to compare with. So may one
  that's longer than `bump_length_m`.
- A laser distance beyond 10 m either way, or an acceleration beyond 10,000 m/s², is taken for a
  mistake, and its batch is refused. The logger has to turn a sensor's own error codes into NaN.
- Any `through_us` is accepted, and can't be taken back. After one that's far too late, every pulse
  is refused as out of order.
- `finish` may be called more than once. A new drive needs a new Profiler.

### The rig signal
- A setting that's out of range, or NaN, is refused by name. A length is checked as it's given, and
  then counts to the nearest nanometer.
- The height scale multiplies each valid point's height, and no length. The travel isn't scaled.
- A scaled height counts to the nearest picometer, so 0.1 m at a scale of 3 is exactly 0.3 m. At a
  scale of 1, a height is taken just as it's given.
- A point is playable if it's measured or bridged, and its scaled height isn't beyond the travel.
  Exactly the travel is playable. The height is judged before any fade. One that's too tall is
  never clipped, and the scale is never lowered to fit it.
- A piece is an unbroken run of playable points, whatever the sections. Pieces at least two fades
  long are laid end to end, from 0, to make the track. All other road takes no time.
- Where a point's middle is d from its piece's nearer end, and d is less than the fade, its height
  is multiplied by (1 − cos(π d / fade)) / 2. The track is level across each point, and is 0 beyond
  both ends. Its heights and the samples' are kept to a picometer.
- The step is speed / rate, and the patch is the greatest of the contact length, the step and the
  spacing. Sample n, from 0, has the time n / rate. Its front is the track's mean over the patch
  that ends n steps along, and its rear is the same, a wheelbase farther back.
- The place that's n steps along is rounded to a nanometer, and not the step, so rounding doesn't
  add up.
- The last sample is the first whose rear patch starts at or past the track's end. An empty track
  has no samples.
- A sample is ready once every point under its front patch is settled. A point is settled once its
  piece is two fades long and has gone a fade past the point's middle, or has ended. That's so even
  for a height of 0, which no fade would change.
- Each point is in exactly one part: played, invalid, beyond the travel, or too short to fade.
  Neighbors with the same fate make one part, even if they're invalid for different reasons. A
  played part's start time is the track before it divided by the speed.
- A part is ready once the point after it has come, or the signal has ended. Its meters come from
  its points' numbers and the spacing setting. A point's `position_m` is ignored.
- The first point may have any number from 0 up, and each later one must be the next. A batch is
  refused whole if it breaks that, has a point of unknown quality or a valid one without a finite
  height, or comes after the end, even if it's empty. An invalid point's height is ignored. A height
  whose `is_some` byte is neither 0 nor 1 counts as missing. Ending twice is harmless.
- Memory doesn't grow with the drive, even within one piece, if the caller keeps collecting both
  samples and parts.
