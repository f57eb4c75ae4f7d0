# Road Profile Rebuilder

A library for a test car's C++ logger. It takes laser distances, vertical accelerations and wheel
pulses, and gives the road's height at even distances, without the car's own bouncing. The profile
comes in sections, each with its roughness (IRI and RMS height), its notable bumps, and the stretches
that can't be trusted.

## Try it
This builds the library and a small logger, which drives a simulated car. It needs C++20.

    stet build --lib c roadprofile.stet -o dist/c
    c++ -std=c++20 -O2 -Idist/c hosts/cpp/logger.cpp dist/c/libroadprofile.a -pthread -o dist/logger
    dist/logger dist/profile.csv

Part of what it prints:

    500 to 600 m: IRI 1.44 m/km, RMS 5.4 mm, 90% valid
      too_slow from 515.0 to 525.0 m
    600 to 700 m: IRI 3.67 m/km, RMS 10.2 mm, 100% valid
      bump of 69 mm at 620.0 m

To ship the library, write `release` in place of `build`. test/hosts.sh runs the C++ tests.

## Use it
Include hosts/cpp/roadprofile.hpp, and put your own instruments in place of `Car`.

```cpp
#include <cstdio>

#include "car.hpp"
#include "roadprofile.hpp"

int main() {
  Car car([](double) { return 20.0; }, [](double x) { return 0.002 * wave(x / 7); });

  roadprofile::Settings settings = roadprofile::default_settings(Car::pulse_length_m);
  settings.max_bridge_m = 0.2;
  roadprofile::Profiler profiler(settings);

  for (int second = 1; second <= 20; second++) {
    Batch batch = car.drive(1'000'000);
    profiler.push_laser(batch.laser);
    profiler.push_acceleration(batch.acceleration);
    profiler.push_pulses(batch.pulses, batch.through_us);
    if (second == 20) profiler.finish();

    while (roadprofile::Section section = profiler.next_section()) {
      for (auto &point : roadprofile::items(section->points)) {
        if (point.height_m.is_some) std::printf("%.4f %.5f\n", point.position_m, point.height_m.value);
      }
    }
  }
}
```

- **Times** are microseconds on one clock, and rise within each instrument. Batches may be any size,
  in any order among the instruments, and from any thread.
- **The laser** gives meters down to the road. **The accelerometer** sits above it, and gives m/s²
  with up positive, with or without gravity.
- **Keep all three reporting.** Push NaN for a missing reading. While the car stands, push no pulses
  with a later `through_us`. The library waits for a silent instrument, and holds the others'
  readings in memory meanwhile.
- **A bad setting or batch throws,** and says what was wrong. None of a refused batch is taken.

| Setting | Default | What it sets |
|-|-|-|
| `pulse_length_m` | | How far the car moves for each pulse |
| `spacing_m` | 0.025 | The distance between points |
| `section_length_m` | 100 | The length of a section |
| `min_speed_m_s` | 5 | Slower road is `too_slow` |
| `max_bridge_m` | 0.3 | A longer gap in the laser's readings is `no_laser` |
| `max_acceleration_gap_s` | 0.025 | A longer gap in the accelerations is `no_acceleration` |
| `min_run_m` | 20 | A shorter run of good road is `too_short` |
| `cutoff_wavelength_m` | 90 | Longer waves are removed, along with the drift |
| `bump_height_m` | 0.015 | The smallest bump or dip that's reported |
| `bump_length_m` | 4 | The longest bump that's looked for |

A laser gap runs from one good reading to the next, whether those between were NaN or never came.
The one exception matters only if `max_bridge_m` is under 25 mm: a step with no NaN in it isn't a
gap if it's within both 25 mm and a spacing.

dist/c/roadprofile.h has each setting's range, and describes every field of a section.

## What to expect
The drift filter shifts nothing along the road. At a steady speed, waves up to two thirds of the
cutoff keep their height to about 1%, and one at the cutoff keeps 71%. Near the ends of a run of
valid road, long waves are less exact. The demo's plain road is within 0.2 mm in the middle of a long
run, and within 5 mm at an end. Heights on the two sides of an invalid stretch don't share a level.
The car's pitch and roll aren't measured, so hard braking or cornering adds long waves.

With the default settings, a section is ready about 170 m after the car has left it. 100 km of
readings from a 16 kHz laser took 2.2 s and 5 MB.

## What's proved
- **Even spacing.** Points are numbered from 0, and none is skipped or repeated from one section to
  the next. After `finish`, every whole spacing that the wheel covered is handed out. Turning a
  point's number into meters is only tested.
- **A stopped car adds no road.** The number of points depends only on the number of pulses and on
  two settings.
- **Short bridges only.** The stage that chooses bridges bridges a gap whole or not at all, and only
  if the readings on its two sides are within the chosen length. Working out where those readings
  were is only tested, and so is catching a long gap that leaves no point without a reading.
- **Honest roughness.** A section's figures count no invalid point, and a section with no valid
  points has no figures. An invalid point leaves the running totals as they were, and clears what
  the IRI's simulated car remembers. That readings from an invalid stretch don't reach the heights
  beside it is only tested.
- **Slow is marked.** The odometer marks every spacing that took longer than the minimum speed
  allows. That the mark reaches the output, and that faster road isn't marked, is only tested.
- A batch that's refused changes nothing.

## What's only tested
All of the floating-point work is tested and not proved, on simulated drives and not on a real car:
the heights against known roads, the IRI against the standard's coefficients and the theory for sine
waves, and the bumps against a plain median. So are turning the settings into whole units, getting
the same profile from any batching, and the C++ wrapper, with a thread for each instrument.

That only a valid point has a height is checked as each point is made. Some indexes and ranges are
checked at run time too. A failed check would be a bug in the library, and would abort the process,
as running out of memory does.

## Where things are
roadprofile.stet has the exports, and settings.stet the settings. Readings pass through stages/ in
this order: channel and odometer, sampler, bridges, runs, drift, points, and sections, which uses
roughness and bumps.
