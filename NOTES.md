# Notes

## Open questions about the spec
- **Should a stretch that was driven too slowly still have heights?** The spec says only that it's
  marked. Its points keep their positions and have no height, so that nobody feeds one to a rig.
- **Which roughness figures?** The spec names none. Each section has the International Roughness
  Index (IRI) and the RMS height.
- **What makes a bump notable?** The caller chooses a height. A rise or a dip counts if it's at
  least that far from the median of the road around it. A lone step from one level to another is
  neither, and shows only in the heights and the roughness.
- **Can the car reverse?** Pulses have no direction here, so each one is a step forward. The logger
  has to leave out those from reversing, or from a sensor that chatters while the car stands.

## Rules that must always hold
1. **Even spacing.** Points are evenly spaced, and no position is skipped or repeated.
2. **A stopped car adds no road.** Only the wheel's pulses make the profile longer.
3. **Short bridges only.** Missing laser readings are bridged only up to the chosen length.
4. **Honest roughness.** An invalid stretch never contributes to a roughness figure.
5. **Slow is marked.** Road that was driven too slowly is never passed off as measured.
6. **The road, and not the car.** Neither the car's bouncing nor the accelerometer's drift shows up
   as road.
7. **Batches don't matter.** The same readings give the same profile however they're batched and
   interleaved, and a batch that's refused changes nothing.
