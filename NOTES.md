# Notes

## Open questions about the spec
None.

## Rules that must always hold
1. **Even spacing.** Points are evenly spaced, and no position is skipped or repeated.
2. **A stopped car adds no road.** Only the wheel's pulses make the profile longer.
3. **Short bridges only.** Missing laser readings are bridged only up to the chosen length.
4. **Honest roughness.** An invalid stretch never contributes to a roughness figure.
5. **Slow is marked.** Road that was driven too slowly is never passed off as measured.
6. **The road, and not the car.** Neither the car's bouncing nor the accelerometer's drift shows up
   as road.
7. **Batches don't matter.** The same readings give the same profile however they're batched and
   interleaved, and a batch that's refused changes nothing.

## Other rules that a user would notice
- The road starts at the first pulse. Point n stands for the road from n to n + 1 spacings, and its
  position is the middle of that. Less than a spacing at the end of a drive gives no point.
- Pulses have no direction, so each one is a step forward. The logger has to leave out those from
  reversing, or from a sensor that chatters while the car stands.
- A stretch that was driven too slowly keeps its positions and has no heights.
- Speed is judged for each point, and exactly the minimum is fast enough. The pulses' times are
  taken as exact, so their jitter can mark road that's driven just above it. A stop marks every
  point that touches the road between its two pulses.
- The library isn't told the laser's rate. A step of up to 25 mm, or a spacing if that's less, is
  ordinary unless it has a NaN in it, even with a bridge of 0. A laser that steps farther needs a
  `max_bridge_m` at least as long as its step.
- A laser gap of exactly the chosen length is bridged.
- A gap at the start or end of a drive, or beside a slow stretch or an acceleration gap, isn't
  bridged.
- The default `max_acceleration_gap_s` is 12 ms, so that an accelerometer of 100 Hz works. A shorter
  dropout isn't marked, and can leave a few millimeters of false road. At 5 ms that's under 0.3 mm.
- Drift can't be wholly told from road in a short run, or when the speed wavers on a hill. Such road
  is still `measured`, with the errors that README.md gives. The default `min_run_m` is 20 m.
- The roughness figures are the International Roughness Index (IRI) and the RMS height.
- The IRI is given at any spacing, though it's about 16% low at 0.5 m.
- Bridged points are valid, and count toward the roughness figures.
- The IRI leaves out the first 11 m of each run of valid road, and carries on across sections.
- A rise or a dip is notable if it's at least `bump_height_m` from the median of the road around it,
  once that road's slope is taken out. So a sharp change of grade counts. A lone step from one level
  to another doesn't, and shows only in the heights and the roughness.
- A bump is listed once, in the section where it peaks. One within `bump_length_m` of the end of a
  run may be missed or come out low, since there's little road beyond it to compare with. So may one
  that's longer than `bump_length_m`.
- A laser distance beyond 10 m either way, or an acceleration beyond 10,000 m/s², is taken for a
  mistake, and its batch is refused. The logger has to turn a sensor's own error codes into NaN.
- Any `through_us` is accepted, and can't be taken back. After one that's far too late, every pulse
  is refused as out of order.
- `finish` may be called more than once. A new drive needs a new Profiler.
