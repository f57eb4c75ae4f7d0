# Road Profile Rebuilder

This library rebuilds the shape of a road from a test car's instruments, for suspension designers
who need real roads to feed their test rigs. A C++ logger gives it laser distances, vertical
accelerations and wheel pulses. It gives back a **profile**, which is the road's height at even
distances, without the car's own bouncing. It can then turn a profile into a signal that a rig
plays.

The profile comes in sections. Each has its points, its notable bumps, the stretches that can't be
trusted, and two figures for its roughness. Those are the International Roughness Index (IRI) and
the root mean square (RMS) of its heights.

The rules about spacing, gaps, slow road and safe playing are [proved](#whats-proved). That the
heights and bumps are right is [only tested](#whats-only-tested), on simulated drives. Read the
[limits](#limits) before you rely on them.

## Rebuild a road
You need Stet and a C++20 compiler. These commands build the library and a demo logger, which drives
a simulated car for a minute. Its road has a pothole, a junction, a speed hump and two puddles.

```sh
stet build --lib c roadprofile.stet -o dist/c
c++ -std=c++20 -O2 -Idist/c hosts/cpp/logger.cpp dist/c/libroadprofile.a -pthread -o dist/logger
dist/logger dist/profile.csv
```

The logger writes every point to dist/profile.csv, and prints this:

```text
0 to 100 m: IRI 1.42 m/km, RMS 5.6 mm, 100% valid
100 to 200 m: IRI 2.04 m/km, RMS 6.2 mm, 100% valid
  dip of 39 mm at 140.0 m
200 to 300 m: IRI 1.43 m/km, RMS 5.8 mm, 100% valid
300 to 400 m: IRI 1.44 m/km, RMS 5.9 mm, 100% valid
400 to 500 m: IRI 1.42 m/km, RMS 5.7 mm, 100% valid
500 to 600 m: IRI 1.44 m/km, RMS 5.4 mm, 90% valid
  too_slow from 515.0 to 525.0 m
600 to 700 m: IRI 3.67 m/km, RMS 10.2 mm, 100% valid
  bump of 70 mm at 620.0 m
700 to 800 m: IRI 1.44 m/km, RMS 5.6 mm, 98% valid
  no_laser from 730.0 to 732.0 m
800 to 900 m: IRI 1.44 m/km, RMS 5.8 mm, 100% valid
900 to 960 m: IRI 1.41 m/km, RMS 5.6 mm, 100% valid
```

A point is **valid** if it's `measured`, or `bridged` across a short gap in the laser's readings, as
the first puddle is. Any other point keeps its position, has no height, and is marked with the
reason. A **run** is an unbroken length of valid road.

### In your own logger
Include hosts/cpp/roadprofile.hpp, and put your own instruments in place of `Car`. To try this
program, save it as dist/example.cpp.

```cpp
#include <cstdio>

#include "car.hpp"
#include "roadprofile.hpp"

int main() {
  // The car drives at 20 m/s, over waves that are 2 mm high and 7 m long.
  Car car([](double) { return 20.0; }, [](double x) { return 0.002 * wave(x / 7); });

  roadprofile::Settings settings = roadprofile::default_settings(Car::pulse_length_m);
  settings.max_bridge_m = 0.2;
  roadprofile::Profiler profiler(settings);

  for (int second = 1; second <= 15; second++) {
    Batch batch = car.drive(1'000'000);
    profiler.push_laser(batch.laser);
    profiler.push_acceleration(batch.acceleration);
    profiler.push_pulses(batch.pulses, batch.through_us);
    if (second == 15) profiler.finish();

    while (roadprofile::Section section = profiler.next_section()) {
      auto points = roadprofile::items(section->points);
      roadprofile::Point middle = points[points.size() / 2];
      if (!middle.height_m.is_some) continue;
      std::printf("At %.2f m, the height is %.1f mm.\n", middle.position_m, middle.height_m.value * 1000);
    }
  }
}
```

```sh
c++ -std=c++20 -Idist/c -Ihosts/cpp dist/example.cpp dist/c/libroadprofile.a -pthread -o dist/example
dist/example
```

It prints the middle point of each section:

```text
At 50.01 m, the height is 1.6 mm.
At 150.01 m, the height is 0.9 mm.
At 249.99 m, the height is -2.0 mm.
```

- **Times** are microseconds on one clock, and rise within each instrument. Batches may be any size,
  in any order among the instruments, and from any thread.
- **The laser** gives meters down to the road. **The accelerometer** sits above it, and gives m/s²
  with up positive, with or without gravity.
- **The wheel** gives the time of each pulse. With them comes `through_us`, a promise that no others
  came up to that time.
- **Keep all three reporting.** Push NaN for a missing reading, and in place of a sensor's own error
  code. While the car stands, push no pulses with a later `through_us`. The library waits for a
  silent instrument, and holds the others' readings in memory meanwhile.
- **A bad setting or batch throws,** and says what was wrong. None of a refused batch is taken.

| Setting | Default | What it sets |
|-|-|-|
| `pulse_length_m` | | How far the car moves for each pulse |
| `spacing_m` | 0.025 | The distance between points |
| `section_length_m` | 100 | The length of a section |
| `min_speed_m_s` | 5 | Slower road is `too_slow` |
| `max_bridge_m` | 0.3 | A longer gap in the laser's readings is `no_laser` |
| `max_acceleration_gap_s` | 0.012 | A longer gap in the accelerations is `no_acceleration` |
| `min_run_m` | 20 | A shorter run of good road is `too_short` |
| `cutoff_wavelength_m` | 90 | Longer waves are removed, along with the drift |
| `bump_height_m` | 0.015 | The smallest bump or dip that's reported |
| `bump_length_m` | 4 | The longest bump that's looked for. It may be at most half of `cutoff_wavelength_m` |

dist/c/roadprofile.h has each setting's range, and describes every field of a section. To build a
library that you'll ship, write `stet release` in place of `stet build`.

## Play it on a rig
A rig plays heights against time, without a break, and a profile has holes whose two sides don't
share a level. A `RigSignal` leaves out the road that can't be played, fades each piece that's left
to 0 at both ends, and joins the pieces into a track. It gives **samples** of that track under a
front and a rear tire, and **parts** that say what became of the road.

Given a second file, the demo logger writes its drive there as a signal, at 20 m/s and 1,000 Hz.
This shows the parts, and a sample at which the front wheel is on the hump and the rear one isn't
yet.

```sh
dist/logger dist/profile.csv dist/signal.csv | grep '^rig:'
sed -n '1p;30502p' dist/signal.csv
```

```text
rig: 0.0 to 515.0 m played from 0.00 s
rig: 515.0 to 525.0 m invalid
rig: 525.0 to 730.0 m played from 25.75 s
rig: 730.0 to 732.0 m invalid
rig: 732.0 to 960.0 m played from 36.00 s
sample,time_s,front_m,rear_m
30500,30.500000,0.069767,-0.006260
```

In your own program, a function like this one plays a profile:

```cpp
#include <cstdio>
#include <span>

#include "roadprofile.hpp"

// The points may be saved ones, or come live as `roadprofile::items(section->points)`.
void play(std::span<const std::vector<roadprofile::Point>> batches, double speed_m_s) {
  roadprofile::RigSignal signal(roadprofile::default_rig_settings(0.025, speed_m_s, 1000));
  auto collect = [&] {
    while (auto sample = signal.next_sample()) {
      std::printf("%.3f %.6f %.6f\n", sample->time_s, sample->front_m, sample->rear_m);
    }
    while (auto part = signal.next_part()) {
      if (part->fate == roadprofile_Fate_played) continue;
      std::fprintf(stderr, "Left out %.2f to %.2f m\n", part->start_m, part->end_m);
    }
  };

  for (auto &points : batches) {
    signal.push(points);
    collect();
  }
  signal.finish();
  collect();
}
```

| Setting | Range | Default | What it sets |
|-|-|-|-|
| `spacing_m` | 0.001 to 0.5 | | The profile's spacing |
| `speed_m_s` | 1 to 70 | | How fast the road is played |
| `rate_hz` | 50 to 10,000 | | Samples a second, whole or not |
| `wheelbase_m` | 0 to 10 | 2.7 | How far the rear wheel is behind the front |
| `contact_length_m` | 0 to 1 | 0.2 | A sample is the mean over this, a step or a spacing, whichever is greatest |
| `fade_length_m` | 0.5 to 50 | 2 | How much of each end of a piece is faded |
| `travel_m` | 0.001 to 10 | 0.1 | How far the rig can move from 0, either way |
| `height_scale` | 0.1 to 10 | 1 | How many times as tall the road is played. Lower it to bring a new part up in steps, or raise it to shorten a durability test |

- **Each part has one fate:** `played`, with its start time, `invalid`, `beyond_travel`, or
  `too_short_to_fade` if it's under two fades long. Road that's left out takes no time.
- **The travel isn't scaled.** Road is `beyond_travel` if its height times `height_scale` is, and is
  never clipped. So a higher scale can leave out the tallest bumps, and a lower one can play road
  that full height leaves out. Check each run's parts.
- **Points come in order,** from any number. A bad setting or batch throws, and says what was wrong.
  None of a refused batch is taken. A damaged saved point, such as one whose `quality` is none of
  the six, is refused like any other bad one.
- **Collect both samples and parts,** since they wait in memory until you do. Samples come about a
  fade behind the points, once a piece is two fades long.

## What to expect
The drift filter shifts nothing along the road. At a steady speed, waves up to two thirds of the
cutoff keep their height to about 1%, one at the cutoff keeps 71%, and one of twice that keeps about
5%. The demo's plain road is then within 0.2 mm in the middle of a long run of valid road, and
within 5 mm at an end.

**Drives agree.** Away from a run's ends, a clearly notable bump is listed once, at much the same
height, wherever the drive began. The exceptions are road that's mostly patches and a bent patch,
which are among [the limits of the list of bumps](#the-list-of-bumps). A sharp change of grade counts
as a bump, so a crest of 4% each way is one of 79 mm. A lone step doesn't count, and shows only in
the heights and the roughness. A flat patch or pothole is one entry even with another edge close by,
at any spacing down to 1 mm.

With the default settings, a section is ready about 170 m after the car has left it, or a few meters
later if a bump runs past its end. 100 km of readings from a 16 kHz laser took 4 s and 5 MB. The
heaviest settings, a spacing of 1 mm with a bump length of 20 m, took 5 s a kilometer, which is ten
times as fast as a car at 20 m/s. A rig signal of 100 km at 20 m/s and 1,000 Hz took 0.4 s and 4 MB,
and one of 10,000 km took no more memory.

## Limits
### The instruments
- **Pulses have no direction,** so each one is a step forward. Leave out those from reversing, or
  from a sensor that chatters while the car stands. Their times are taken as exact, so jitter can
  mark road that's driven just above the minimum speed.
- **A `through_us` can't be taken back.** Any is accepted, and after one that's far too late, every
  pulse is refused as out of order.
- **The library isn't told the laser's rate.** So a stretch that's within both 25 mm and a spacing is
  always allowed at a point's edge, or as a step with no NaN in it, even if `max_bridge_m` is less.
  A laser that steps farther needs a `max_bridge_m` that's at least as long as its step.
- **A dropout of the accelerometer that's too short to be marked leaves false road,** since the
  body's motion is guessed. In a car that shakes by 0.5 g at 11 Hz, that's up to 4 mm with the
  default `max_acceleration_gap_s`, eight times as much with twice that, and under 0.3 mm with 5 ms.
  So set it just above your accelerometer's own step. The default suits one of 100 Hz.

### Heights and roughness
The points still count as valid in all of these cases.
- **A short run loses waves** that are about as long as it is, so its RMS height is low. The demo's
  road is up to 15 mm out in a run of 30 m. To avoid that, raise `min_run_m` toward the cutoff.
- **A wavering speed takes away road waves** that keep step with it, and on a hill it adds some.
  Wavering by 0.5 m/s every few seconds put the demo's road 3 mm out, and a smooth 5% hill 5 mm.
- **Hills leave more behind near the ends of a run.** Ones that are 2 m high and 300 m apart leave
  4 mm in the middle, and over 30 mm at an end. On very smooth road they add about 0.1 m/km to the
  IRI.
- **Hard braking or cornering adds long waves,** since the car's pitch and roll aren't measured.
- **Two runs don't share a level,** so heights can't be compared across an invalid stretch.
- **A long bridge lowers a section's IRI,** since it's a straight line and its points count as valid.
  With `max_bridge_m` at 100, a section's IRI fell from 5.99 to 3.01 when the laser was blind for
  half of it. Only the points' own `bridged` marks show that.
- **A wide spacing lowers the IRI,** since each height is an average over its point. On a rough road
  it was 1% low at 0.125 m, 4% at 0.25 m and 16% at 0.5 m.

### The list of bumps
- **Where patches cover half of the road or more, one may be taken for the road.** Of three that are
  50 mm high, 3 m long and 1 m apart, the middle one isn't listed, and the gaps beside it are listed
  as dips. At almost exactly half, drives can disagree. Five drives disagreed about a patch in 6 or 7
  of 100 random rows of four, and about the road between two patches in up to 1 of 100 pairs.
- **A bent patch may get a second entry that's barely notable.** That takes another patch close by,
  and waves or the drift filter that bend it by more than half of `bump_height_m`. With a bump length
  of 20 m, a pothole of 73 mm by 18 m came as 55 and 15 mm, and 2 of 500 random pairs had such an
  entry. On rough road with the default settings, about 1 in 1,000 did.
- **A patch may come out low or be missed** if another is within 0.15 m or four spacings of it, or is
  close by when `bump_length_m` is under ten spacings.
- **A bump near the end of a run may come out low or be missed,** if it's within `bump_length_m` of
  that end.
- **A hump that's longer than `bump_length_m` can come out far too low,** or be missed. A speed table
  that's 75 mm high and 6.7 m long is listed as 23 mm with the default of 4 m, and as 75 mm with 7 m.
- **A pothole can be missed if it blinds the laser.** One that's 80 mm deep and 1.2 m long isn't
  listed if the laser is blind for 0.35 m of its middle. Only that stretch shows, as `no_laser`.
- **A bump that's over a quarter of the cutoff long comes out low,** since the drift filter lowers
  it. A 25 mm patch is listed as 23 mm if it's 20 m long at a cutoff of 90 m, as 16 mm if it's 4 m at
  10 m, and not at all if it's 15 m at 30 m.
- **The inner humps of a tight, lopsided row may be missed,** since they look like a slope with steps
  in it. Of five 75 mm humps that rise for 0.9 m and fall for 2.6 m, 0.2 m apart, only the first and
  the last are listed.
- **Level road may be listed.** Between two square edges it's listed at most once, as a dip between
  patches or as a bump beside a pothole, and an entry may span only part of its level stretch.
  Between two humps it may be a dip, or two that are barely notable. The foot of a tall ramp that's
  nearly `bump_length_m` long may be listed too, as a change of grade.
- **A step of over 130 mm or so may be listed** if `bump_length_m` is near half the cutoff. The drift
  filter then leaves a bump of about a tenth of the step's height.

### The rig
- **A bump that's too tall is flattened.** Only its top is left out, but the fades on each side then
  take away most of the rest. With the default travel, a 75 mm hump played at 93 mm at a scale of
  1.3, and at 19 mm at 1.5. So a higher scale can make a milder test.
- **Only the travel is limited,** and not how fast the rig moves. A fade from a height h adds up to
  π h × speed / (2 × fade), so lengthen it for a slow rig.
- **Only the C++ wrapper survives a damaged `is_some` byte** in a saved point's height. A caller of
  the bare C interface has to pass 0 or 1, since any other value aborts the process.
- **`spacing_m` isn't checked** against the points' positions, which are ignored.
- **A track has to be under 9 million km long.**

## What's proved
Stet's prover shows that these hold of a profile, for all readings and settings:
- **Even spacing.** Points are numbered from 0, and none is skipped or repeated from one section to
  the next. After `finish`, every whole spacing that the wheel covered is handed out.
- **A stopped car adds no road.** The number of points depends only on the number of pulses, the
  pulse length and the spacing.
- **Short bridges only.** A `bridged` point lies between two good readings that are within
  `max_bridge_m` of each other. A longer gap leaves at least one point invalid, and no point wholly
  inside it is valid. No `measured` point has a longer stretch without a good reading. The exception
  under "Limits", for a `max_bridge_m` under 25 mm, applies here too. Distances take the speed as
  steady within a point. It's only tested that every good reading is used, and that short gaps do
  get bridged.
- **Honest roughness.** A section's RMS height comes from its valid points' heights alone. Its IRI
  is the mean over the valid points past the first 11 m of their run of valid road, and uses no
  height from outside that run. With no points to count, there's no figure. It's only tested that
  readings from an invalid stretch don't reach the valid heights beside it.
- **Slow is marked.** A point is `too_slow` if and only if your pulses put it under `min_speed_m_s`,
  or it touches the road between the two pulses around a stop. A stop is a wait in which the minimum
  speed would cover more than a pulse's length, and more than a spacing. The speed is taken as
  steady between two pulses. It's only tested that a section's `invalid` list matches its points.
- **A refused batch changes nothing.** It's only tested that a good one is accepted.
- **Your settings are kept.** The pulse length, spacing, minimum speed, bridge length and
  acceleration gap stay as you chose them, to the nearest nanometer or microsecond. It's only tested
  that a longer gap in the accelerations gets marked.

It shows that these hold of a rig signal:
- **Safe to play.** The first sample is 0 at both wheels, and so is the last one after `finish`. No
  sample is beyond the travel, give or take a tenth of a picometer. That a fade never makes a height
  greater rests on a check that's made on every point.
- **Nothing is left out silently.** Each part starts where the one before it ended, and gives the
  fate of all its points. After `finish`, every point is in a part. The track is made of the played
  parts, faded, and of no other heights.
- **One signal.** Samples are numbered from 0, and none is skipped or repeated. Each has its time,
  and the track's mean height under each tire, however you batch the points or collect. After
  `finish`, they stop with the first at which the rear tire has left the track. It's only tested
  that rounding doesn't make the tires' places drift on a long track.
- **True to scale.** Both wheels play the same track. Before its fade, each height in it is its
  point's height times your scale, to a picometer, and is unchanged at a scale of 1. Road that's a
  picometer or more inside the travel, once scaled, is never `beyond_travel`. It's only tested that
  road scaled to exactly the travel is played.
- **A refused batch changes nothing.** A batch is refused if and only if it's misnumbered, has a
  point of unknown quality or a valid one without a finite height, or comes after `finish`. The
  reason given is only tested, and so is that no damaged point aborts the process.
- **Your settings are kept,** with lengths to the nearest nanometer.

The proofs count road in points. Turning those into the meters of a point, a section or a part, or
into a part's start time, is only tested.

## What's only tested
That the heights, the figures and the bumps are right is tested and not proved, on simulated drives
and not on a real car. Heights, measured or bridged, are compared with known roads. The IRI is
compared with the standard's coefficients, the theory for sine waves and a plain simulation at
several spacings. Bumps are compared with a plain model (stages/bumps_model.tests), and with known
shapes on slopes. Steps, patches and crests are tried at random places with random settings, as are
roads with many square edges close together, and rows of humps at random places. A rough road is
tested to have the same bumps wherever its run began.

Every point's mark, including `no_acceleration` and `too_short`, is compared with a plain model
(drives/model.tests) on random drives with crawls, stops and dropouts. Also only tested are turning
the other settings into numbers of points, getting the same profile from any batching, and the C++
wrapper, with a thread for each instrument.

A rig signal's samples and parts, and how soon each sample is ready, are compared with a plain model
(rig/model.tests) on random roads and at random scales. Also only tested are its settings' ranges,
how soon a part is ready, and that it holds little however long the drive.

That only a valid point has a height is checked as each point is made. Some indexes and ranges are
checked at run time too. A failed check would be a bug in the library, and would abort the process,
as running out of memory does.

## Working on the library
NOTES.md has the rules that must always hold, and the exact ones that this page leaves out. These
two commands prove the claims and run every test, including this page's examples:

    stet prove --thorough
    stet test --thorough --scripts

roadprofile.stet has the exports, and settings.stet has the settings. Readings pass through stages/
in this order: channel and odometer, measurer, bridges, runs, drift, points and sections. A section
gets its figures from roughness, and its bumps from bumps, window and slope. The terms that the
claims use are in wheel, gaps and figures, which never run.

The rig signal is in rig/, with its exports in signal. Each point goes to parts, and through fader
to track, where samples are taken. The terms for its claims are in rules and area. The helpers that
it shares with the profile are in units.stet.

A module's tests are beside it. Those of whole simulated drives are in drives/, and those of the
built library are in hosts/cpp/tests/, which test/hosts.sh runs.
