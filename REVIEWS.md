# Reviews

## 2027-01-09, of commit 9bdfde8
Two small bugs, both in the list of bumps. None was found in the heights, the marks, the roughness
figures or the rig signal.

### What was tried
All of it went through the C++ wrapper, from callers that aren't committed.
- 9,000 random drives, on three threads, with stops, false pulses, dropouts, extreme readings and
  settings, and clocks up to 2^60. Each was pushed whole, and again in random batches with refused
  ones among them. Nothing aborted, every position came once, and the two profiles were identical.
- 3,000 random rig signals (87 million samples) at scales from 0.1 to 10, against a model written
  for this review. The samples, their count and the parts all agreed.
- Known roads: waves around the cutoff, hills, changes of speed, steps, ramps, and humps of many
  shapes. README.md's examples, and its figures for waves and for one accelerometer dropout, hold.
- The heaviest settings. A spacing of 1 mm with a bump length of 20 m took 3.7 s a kilometer, and a
  rig signal of 100 km at 1 mm took 3 s.

### Bugs
The drives here use `Car` from hosts/cpp/car.hpp at 20 m/s for 30 s. The road is flat except as
given, and settings that aren't named are the defaults.

1. **A lone step is reported as a dip and a bump, if `bump_length_m` is a spacing or two.**
   - Input: `spacing_m` 0.25 and `bump_length_m` 0.5. The road is `x > 300.125 ? 0.1 : 0`.
   - Right answer: no bumps. NOTES.md says that a lone step from one level to another doesn't count.
   - It gave a dip of 24.9 mm at 299.88 m, and a bump of 25.0 mm at 300.38 m.
   - A step was reported at 7 of 10 places within a point, and as often with a spacing of 0.5 and a
     length of 1. With both at 0.5 it was reported at all 10, and a lone pothole (50 mm deep, from
     300 to 300.5 m) also got a false bump of 25 mm on each side. Spacings up to 0.2 were right.
2. **A flat-topped bump that's just within `bump_length_m` can be missed.**
   - Input: a patch that's 25 mm high and 4 m long, from 300.0125 to 304.0125 m.
   - Right answer: one bump of 25 mm. README.md calls 4 m the longest bump that's looked for, and
     NOTES.md excuses only a longer one, or one near the end of a run.
   - It gave no bump. From 300.00625 m, the same patch came out as 18.7 mm. With `spacing_m` 0.3, a
     patch of 3.9 m from 300.15 m was missed too.

### For the owner to decide
These follow README.md or NOTES.md, but could hurt a user. Each was seen.
1. **Should a taller run lose its tallest bumps?** (The open question in NOTES.md.) A 75 mm hump on
   the demo's road peaks at 94.5 mm at a scale of 1.5, and at 21 mm at a scale of 2. Only 1.05 m is
   listed as `beyond_travel`, but the fades flatten the rest of the hump. Likewise a 120 mm hump
   peaks at 27, 53 and then 11 mm at a quarter, a half and full height. The harder test is milder.
2. **Should the rig's speed be limited?** A square pothole of 40 mm, at a scale of 2, 20 m/s and
   1,000 Hz, asks the rig for 8 m/s, with no warning.
3. **Should a wrong `spacing_m` be refused?** A 600 m profile at 0.05 m, given to a signal that's
   set to 0.025, is played as 300 m with every wave half as long, and its parts' meters are halved.
4. **Should a bad saved `quality` be refused?** A value of 6 aborts the caller's process, while any
   other fault in a saved point throws.
5. **Should the list of bumps warn of what it misses?**
   - An 80 mm pothole, 1.2 m long, isn't listed if water blinds the laser for 0.35 m of it.
   - A speed table that's 75 mm high and 6.7 m long, with ramps of 1.85 m, is listed as 21 mm. One
     of 8 m, with ramps of 1 m, isn't listed.
   - Two arched humps of 75 mm by 3.7 m, 2 m apart, get a dip of 53 mm on the level road between.
   - On rough road (IRI 8.9), a 50 mm step had a bump or dip within 4 m on 4 of 12 random roads, of
     up to 31 mm. Without the step, 1 of them had.
6. **Should road be marked where its long waves are wrong?** These are `measured`, and are further
   out than README.md's examples:
   - A smooth 10% hill at 20 m/s, wavering by 0.5 m/s every 3 s, is 17 mm out in mid-run.
   - A 60 m wave of 20 mm is 5 mm out where the car speeds up from 8 m/s at 1 m/s².
   - Unmarked accelerometer dropouts add up. One of 12 ms each second, at 6.25 m/s in README.md's
     shaking car, left 7 mm of false road.
7. **Should one fault cost so much of a drive?** One laser error code of 99.999 refuses its whole
   batch, which lost 20 m of road. One `through_us` that's far too late refuses all later pulses. An
   accelerometer that was silent for 10 minutes held back every section, and took 340 MB.

## 2027-01-09, a second review, of commit f81591b
Three more bugs, all in the list of bumps. Again none was found in the heights, the marks or the
roughness figures. The rig signal was read, and run only on live drives. The code is the same as in
the review above, so its two bugs and its questions are still open.

### What was tried
All of it went through the C++ wrapper, from callers that aren't committed.
- The same feature at many places along the road: crests, sags, rows of humps, 600 lone pointed and
  lopsided bumps on the demo's waves, and humps and steps beside a puddle, a step or a crest.
- The IRI, against a quarter car written for this review, at 15 spacings and 7 cutoffs. It was 0.1%
  out with the defaults, and README.md's figures for wide spacings hold.
- Other instruments: lasers from 71 Hz, noisy and late accelerometers, gravity of either sign, wheels
  that jitter or are out of round, and pulses up to 10 m apart.
- A new thread for every call, threads with a 32 KB stack, drives that are dropped unfinished, and an
  hour each of standing, crawling and a blind laser. Memory stayed under 9 MB. Pushing one reading at
  a time took at most twice as long as pushing a whole drive.
- The release build gives the logger's files byte for byte, and passes the C++ tests with the caller
  under the address sanitizer. The logger reports a file that it can't open or write.

### Bugs
As above, the drives use `Car` at 20 m/s for 30 s, with the default settings unless one is named.

1. **Whether a sharp change of grade is listed depends on where the drive began.**
   - Input: a crest from 4% up to 4% down, `-0.04 * min(90.0, abs(x - m))`, with `m` at 300.5.
   - Right answer: one bump of about 80 mm, wherever `m` is. The crest is that far above the median
     of the road within 4 m, and NOTES.md says that a sharp change of grade counts.
   - It gave no bump. With `m` at 300.0, it gave one of 75.8 mm.
   - Of 40 places from 300 to 301 m, the crest was listed at 8, and so was the same sag. With the
     demo's waves added, and moved along with it, it was always listed, but at 20 to 77 mm. At 10%
     each way, the one crest was listed twice at 31 places, and its entries ran from 16 to 189 mm.
2. **One hump in a row of them can be listed twice.**
   - Input: four pointed humps, 75 mm high and 3 m long, that start at 300, 303.3, 306.6 and 309.9 m.
   - Right answer: four bumps. NOTES.md says that a bump is listed once, and each of these has one
     peak and is within `bump_length_m`.
   - It gave five. The second hump came as 19.8 mm at 304.79 m, and again as 28.3 mm at 305.01 m,
     which is on its way down. With the row 0.4 m farther on, it came once, as 38.5 mm. At 0.6 m, the
     third hump came twice.
3. **A lone step is listed as a dip and a bump, if `bump_length_m` is about 60% of the cutoff or more.**
   - Input: `cutoff_wavelength_m` 30 and `bump_length_m` 20. The road is `x > 300.3 ? 0.1 : 0`.
   - Right answer: no bumps. NOTES.md says that a lone step doesn't count.
   - It gave a dip of 20.8 mm from 296.2 to 300.3 m, and a bump of 20.8 mm from there to 304.4 m.
     With both settings at 10, they were 47 mm. This is at the default spacing, unlike the first bug
     of the review above. The default length was right at every cutoff tried, and so was every
     length at the default cutoff.

### For the owner to decide
These follow README.md or NOTES.md, but could hurt a user. Each was seen.
1. **Should a pothole be judged against the road just beside it?** A pothole of 25 mm by 0.8 m is
   listed on flat road. At 301.5 m, past a crest of 2% each way at 300.5 m, it isn't. And a pothole of
   40 mm, 1 to 3 m past a 50 mm step up, adds a bump of 40 mm at the step. Four arched humps of 75 mm
   by 3.7 m, 0.3 m apart, are listed as 44, 22, 22 and 44 mm.
2. **Should a section say how much of its roughness was bridged?** With `max_bridge_m` 100, a section
   whose IRI is 4.8 got 2.7 when the laser missed 50 m of it, and 0.26 when it missed 99 m. Both
   count all 4,000 points as valid, and only the points' own marks show the gap.
3. **Should a low `min_speed_m_s` be refused with a coarse wheel?** With a pulse every 1.96 m and a
   minimum of 0.1, the demo's 4 s stop marks nothing, and every point is `measured`. With the demo's
   wheel and a minimum of 1, the stop is marked, but the road beside it is 12 mm out, against 5 mm
   with the default.
4. **Should two pulses be allowed in one microsecond?** They're refused as out of order, so the
   finest wheel that the settings allow, of 0.01 mm, can't be driven at over 10 m/s.
