// What the tests of the built library share. They see it as a C++ logger does.
#pragma once

#include <algorithm>

#include "../car.hpp"

using namespace roadprofile;

#define EXPECT(condition) \
  if (!(condition)) throw std::runtime_error(__FILE__ ":" + std::to_string(__LINE__) + ": " #condition)

using Road = std::function<double(double)>;

inline double wavy_road(double x) { return 0.004 * wave(x / 7) + 0.001 * wave(x / 1.3); }

inline double cruising(double) { return 20; }

// The car stands for about 3 s in every 20.
inline double stop_and_go(double t) { return std::max(0.0, 12 + 14 * wave(t / 20)); }

inline void push(Profiler &profiler, const Batch &batch) {
  profiler.push_laser(batch.laser);
  profiler.push_acceleration(batch.acceleration);
  profiler.push_pulses(batch.pulses, batch.through_us);
}

// Drives for some seconds, finishes, and returns every section.
inline std::vector<Section> rebuild(Car car, int seconds, const Settings &settings) {
  Profiler profiler(settings);
  for (int second = 0; second < seconds; second++) push(profiler, car.drive(1'000'000));
  profiler.finish();

  std::vector<Section> sections;
  while (Section section = profiler.next_section()) sections.push_back(std::move(section));
  return sections;
}

inline std::vector<Point> points_of(const std::vector<Section> &sections) {
  std::vector<Point> points;
  for (const Section &section : sections) {
    for (Point point : items(section->points)) points.push_back(point);
  }
  return points;
}

template <class Error>
std::string message_of(std::function<void()> call) {
  try {
    call();
  } catch (const Error &error) {
    return error.what();
  }
  return "no error";
}
