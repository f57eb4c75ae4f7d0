// The library's C interface, as C++20 classes that free what they own and throw what's refused.
// roadprofile.h describes each field and function.
#pragma once

#include <memory>
#include <mutex>
#include <span>
#include <stdexcept>
#include <string>

// Without this the C types are hidden, and gcc warns about every class that holds one.
#ifndef STET_HIDES_NOTHING
#define STET_HIDES_NOTHING
#endif
#include "roadprofile.h"

namespace roadprofile {

using Settings = roadprofile_Settings;
using Reading = roadprofile_Reading;
using Point = roadprofile_Point;

inline Settings default_settings(double pulse_length_m) {
  return roadprofile_default_settings(pulse_length_m);
}

// Lets a loop run over one of a section's lists, as in `for (Point p : items(section->points))`.
template <class List>
auto items(const List &list) {
  return std::span(static_cast<const std::remove_pointer_t<decltype(list.data)> *>(list.data), list.size);
}

struct FreeSection {
  void operator()(roadprofile_Section *section) const {
    roadprofile_drop_Section(section);
    delete section;
  }
};

// A section may outlive its Profiler.
using Section = std::unique_ptr<roadprofile_Section, FreeSection>;

struct BadSetting : std::invalid_argument {
  roadprofile_BadSetting setting;

  explicit BadSetting(roadprofile_BadSetting which)
      : invalid_argument(name(which) + " is out of range"), setting(which) {}

 private:
  static std::string name(roadprofile_BadSetting setting) {
    switch (setting) {
      case roadprofile_BadSetting_pulse_length_m: return "pulse_length_m";
      case roadprofile_BadSetting_spacing_m: return "spacing_m";
      case roadprofile_BadSetting_section_length_m: return "section_length_m";
      case roadprofile_BadSetting_min_speed_m_s: return "min_speed_m_s";
      case roadprofile_BadSetting_max_bridge_m: return "max_bridge_m";
      case roadprofile_BadSetting_max_acceleration_gap_s: return "max_acceleration_gap_s";
      case roadprofile_BadSetting_cutoff_wavelength_m: return "cutoff_wavelength_m";
      case roadprofile_BadSetting_min_run_m: return "min_run_m";
      case roadprofile_BadSetting_bump_height_m: return "bump_height_m";
      case roadprofile_BadSetting_bump_length_m: return "bump_length_m";
    }
    return "a setting";
  }
};

// None of the batch was taken, and the Profiler can still be used.
struct Refused : std::invalid_argument {
  roadprofile_Refusal refusal;

  explicit Refused(roadprofile_Refusal why) : invalid_argument(describe(why)), refusal(why) {}

 private:
  static std::string describe(roadprofile_Refusal why) {
    auto reading = [](int64_t index) { return "reading " + std::to_string(index); };
    switch (why.kind) {
      case roadprofile_Refusal_bad_time: return reading(why.bad_time) + " has an impossible time";
      case roadprofile_Refusal_out_of_order: return reading(why.out_of_order) + " is out of order";
      case roadprofile_Refusal_bad_value: return reading(why.bad_value) + " has an impossible value";
      case roadprofile_Refusal_finished: return "the drive has been finished";
    }
    return "the batch was refused";
  }
};

// Calls take turns, so each instrument may push from a thread of its own.
class Profiler {
 public:
  explicit Profiler(const Settings &settings) {
    roadprofile_ProfilerOrBadSetting made = roadprofile_Profiler_new(&settings);
    if (made.kind == roadprofile_ProfilerOrBadSetting_failed) throw BadSetting(made.failed);
    handle_ = made.ok;
  }

  Profiler(const Profiler &) = delete;
  Profiler &operator=(const Profiler &) = delete;
  ~Profiler() { roadprofile_drop_Profiler(&handle_); }

  void push_laser(std::span<const Reading> readings) {
    std::lock_guard lock(mutex_);
    check(roadprofile_Profiler_push_laser(&handle_, {readings.data(), readings.size()}));
  }

  void push_acceleration(std::span<const Reading> readings) {
    std::lock_guard lock(mutex_);
    check(roadprofile_Profiler_push_acceleration(&handle_, {readings.data(), readings.size()}));
  }

  void push_pulses(std::span<const int64_t> times_us, int64_t through_us) {
    std::lock_guard lock(mutex_);
    check(roadprofile_Profiler_push_pulses(&handle_, {times_us.data(), times_us.size()}, through_us));
  }

  void finish() {
    std::lock_guard lock(mutex_);
    roadprofile_Profiler_finish(&handle_);
  }

  // Returns null if no section is complete yet.
  Section next_section() {
    std::lock_guard lock(mutex_);
    roadprofile_SectionOrNone next = roadprofile_Profiler_next_section(&handle_);
    return Section(next.is_some ? new roadprofile_Section(next.value) : nullptr);
  }

  int64_t points_driven() const {
    std::lock_guard lock(mutex_);
    return roadprofile_Profiler_points_driven(&handle_);
  }

  int64_t points_delivered() const {
    std::lock_guard lock(mutex_);
    return roadprofile_Profiler_points_delivered(&handle_);
  }

 private:
  static void check(roadprofile_NothingOrRefusal outcome) {
    if (outcome.kind == roadprofile_NothingOrRefusal_failed) throw Refused(outcome.failed);
  }

  mutable std::mutex mutex_;
  roadprofile_Profiler handle_;
};

}  // namespace roadprofile
