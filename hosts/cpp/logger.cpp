// A small logger. It drives a simulated car for a minute, and prints a report on each section.
// Given a file name, it also writes the profile there as CSV. Given a second, it writes the signal
// that plays the drive on a rig at 20 m/s, and prints what became of each part of the road.
#include <algorithm>
#include <cstdio>
#include <fstream>
#include <iomanip>

#include "car.hpp"

using roadprofile::items;

// The car cruises at 20 m/s, and stops at a junction for a few seconds.
static double speed(double t) { return std::clamp(2.5 * (std::abs(t - 32) - 2), 0.0, 20.0); }

static double hump(double x, double middle_m, double length_m) {
  if (std::abs(x - middle_m) > length_m / 2) return 0;
  return 0.5 + 0.5 * wave((x - middle_m) / length_m + 0.25);
}

// The road has a pothole, a speed hump, and two puddles that blind the laser.
static double road(double x) {
  if ((x > 250 && x < 250.2) || (x > 730 && x < 732)) return NAN;
  double waves = 0.008 * wave(x / 31) + 0.002 * wave(x / 7) + 0.0004 * wave(x / 1.3);
  return waves - 0.04 * hump(x, 140, 0.6) + 0.075 * hump(x, 620, 3.7);
}

static const char *name(roadprofile_Quality quality) {
  switch (quality) {
    case roadprofile_Quality_measured: return "measured";
    case roadprofile_Quality_bridged: return "bridged";
    case roadprofile_Quality_too_slow: return "too_slow";
    case roadprofile_Quality_no_acceleration: return "no_acceleration";
    case roadprofile_Quality_no_laser: return "no_laser";
    case roadprofile_Quality_too_short: return "too_short";
  }
  return "unknown";
}

static void report(const roadprofile_Section &section) {
  const roadprofile_Roughness &roughness = section.roughness;
  std::printf("%.0f to %.0f m:", section.start_m, section.end_m);
  if (roughness.iri_m_km.is_some) std::printf(" IRI %.2f m/km,", roughness.iri_m_km.value);
  if (roughness.rms_height_m.is_some) std::printf(" RMS %.1f mm,", roughness.rms_height_m.value * 1000);
  std::printf(" %.0f%% valid\n", 100.0 * roughness.valid_points / section.points.size);

  for (auto &bump : items(section.bumps)) {
    const char *kind = bump.height_m > 0 ? "bump" : "dip";
    std::printf("  %s of %.0f mm at %.1f m\n", kind, std::abs(bump.height_m) * 1000, bump.peak_m);
  }
  for (auto &stretch : items(section.invalid)) {
    std::printf("  %s from %.1f to %.1f m\n", name(stretch.reason), stretch.start_m, stretch.end_m);
  }
}

static void write_rows(std::ostream &csv, const roadprofile_Section &section) {
  for (auto &point : items(section.points)) {
    csv << point.position_m << ',';
    if (point.height_m.is_some) csv << point.height_m.value;
    csv << ',' << name(point.quality) << '\n';
  }
}

static const char *fate_name(roadprofile_Fate fate) {
  switch (fate) {
    case roadprofile_Fate_played: return "played";
    case roadprofile_Fate_invalid: return "invalid";
    case roadprofile_Fate_beyond_travel: return "beyond_travel";
    case roadprofile_Fate_too_short_to_fade: return "too_short_to_fade";
  }
  return "unknown";
}

static void write_ready(std::ostream &csv, roadprofile::RigSignal &signal) {
  while (auto sample = signal.next_sample()) {
    csv << sample->index << ',' << sample->time_s << ',' << sample->front_m << ',' << sample->rear_m << '\n';
  }
  while (auto part = signal.next_part()) {
    std::printf("rig: %.1f to %.1f m %s", part->start_m, part->end_m, fate_name(part->fate));
    if (part->start_time_s.is_some) std::printf(" from %.2f s", part->start_time_s.value);
    std::printf("\n");
  }
}

static bool flush(std::ostream &csv, const char *path) {
  if (csv.flush()) return true;
  std::fprintf(stderr, "Couldn't write %s.\n", path);
  return false;
}

int main(int argc, char **argv) {
  std::ofstream csv, signal_csv;
  if (argc > 1) {
    csv.open(argv[1]);
    csv << std::fixed << std::setprecision(6) << "position_m,height_m,quality\n";
  }
  if (argc > 2) {
    signal_csv.open(argv[2]);
    signal_csv << std::fixed << std::setprecision(6) << "sample,time_s,front_m,rear_m\n";
  }

  Car car(speed, road);
  roadprofile::Settings settings = roadprofile::default_settings(Car::pulse_length_m);
  roadprofile::Profiler profiler(settings);
  roadprofile::RigSignal signal(roadprofile::default_rig_settings(settings.spacing_m, 20, 1000));
  auto collect = [&] {
    while (roadprofile::Section section = profiler.next_section()) {
      report(*section);
      if (csv.is_open()) write_rows(csv, *section);
      if (signal_csv.is_open()) {
        signal.push(items(section->points));
        write_ready(signal_csv, signal);
      }
    }
  };

  for (int tick = 0; tick < 600; tick++) {
    Batch batch = car.drive(100'000);
    profiler.push_laser(batch.laser);
    profiler.push_acceleration(batch.acceleration);
    profiler.push_pulses(batch.pulses, batch.through_us);
    collect();
  }

  profiler.finish();
  collect();
  signal.finish();
  write_ready(signal_csv, signal);

  if (argc > 1 && !flush(csv, argv[1])) return 1;
  if (argc > 2 && !flush(signal_csv, argv[2])) return 1;
}
