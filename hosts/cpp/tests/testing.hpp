// What the tests of the built library share. They see it as a C++ logger does.
#pragma once

#include "../car.hpp"

using namespace roadprofile;

#define EXPECT(condition) \
  if (!(condition)) throw std::runtime_error(__FILE__ ":" + std::to_string(__LINE__) + ": " #condition)

inline double wavy_road(double x) { return 0.004 * wave(x / 7) + 0.001 * wave(x / 1.3); }

inline void push(Profiler &profiler, const Batch &batch) {
  profiler.push_laser(batch.laser);
  profiler.push_acceleration(batch.acceleration);
  profiler.push_pulses(batch.pulses, batch.through_us);
}

inline void collect(Profiler &profiler, std::vector<Point> &points) {
  while (Section section = profiler.next_section()) {
    for (Point point : items(section->points)) points.push_back(point);
  }
}

template <class Error>
std::string message_of(std::function<void()> call) {
  try {
    call();
  } catch (const Error &error) {
    return error.what();
  }
  return "no error";
}
