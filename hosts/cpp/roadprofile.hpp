// The library's C interface, as C++20 classes that free what they own and throw what's refused.
// roadprofile.h describes each field and function.
#pragma once

#include <cstring>
#include <memory>
#include <mutex>
#include <optional>
#include <span>
#include <stdexcept>
#include <string>
#include <vector>

// Without this the C types are hidden, and gcc warns about every class that holds one.
#ifndef STET_HIDES_NOTHING
#define STET_HIDES_NOTHING
#endif
#include "roadprofile.h"

namespace roadprofile {

using Settings = roadprofile_Settings;
using Reading = roadprofile_Reading;
using Point = roadprofile_Point;

inline Settings default_settings(double pulse_length_m) {
  return roadprofile_default_settings(pulse_length_m);
}

// Lets a loop run over one of a section's lists, as in `for (Point p : items(section->points))`.
template <class List>
auto items(const List &list) {
  return std::span(static_cast<const std::remove_pointer_t<decltype(list.data)> *>(list.data), list.size);
}

struct FreeSection {
  void operator()(roadprofile_Section *section) const {
    roadprofile_drop_Section(section);
    delete section;
  }
};

// A section may outlive its Profiler.
using Section = std::unique_ptr<roadprofile_Section, FreeSection>;

struct BadSetting : std::invalid_argument {
  roadprofile_BadSetting setting;

  explicit BadSetting(roadprofile_BadSetting which)
      : invalid_argument(name(which) + " is out of range"), setting(which) {}

 private:
  static std::string name(roadprofile_BadSetting setting) {
    switch (setting) {
      case roadprofile_BadSetting_pulse_length_m: return "pulse_length_m";
      case roadprofile_BadSetting_spacing_m: return "spacing_m";
      case roadprofile_BadSetting_section_length_m: return "section_length_m";
      case roadprofile_BadSetting_min_speed_m_s: return "min_speed_m_s";
      case roadprofile_BadSetting_max_bridge_m: return "max_bridge_m";
      case roadprofile_BadSetting_max_acceleration_gap_s: return "max_acceleration_gap_s";
      case roadprofile_BadSetting_cutoff_wavelength_m: return "cutoff_wavelength_m";
      case roadprofile_BadSetting_min_run_m: return "min_run_m";
      case roadprofile_BadSetting_bump_height_m: return "bump_height_m";
      case roadprofile_BadSetting_bump_length_m: return "bump_length_m";
    }
    return "a setting";
  }
};

// None of the batch was taken, and the Profiler can still be used.
struct Refused : std::invalid_argument {
  roadprofile_Refusal refusal;

  explicit Refused(roadprofile_Refusal why) : invalid_argument(describe(why)), refusal(why) {}

 private:
  static std::string describe(roadprofile_Refusal why) {
    auto reading = [](int64_t index) { return "reading " + std::to_string(index); };
    switch (why.kind) {
      case roadprofile_Refusal_bad_time: return reading(why.bad_time) + " has an impossible time";
      case roadprofile_Refusal_out_of_order: return reading(why.out_of_order) + " is out of order";
      case roadprofile_Refusal_bad_value: return reading(why.bad_value) + " has an impossible value";
      case roadprofile_Refusal_finished: return "the drive has been finished";
    }
    return "the batch was refused";
  }
};

// Calls take turns, so each instrument may push from a thread of its own.
class Profiler {
 public:
  explicit Profiler(const Settings &settings) {
    roadprofile_ProfilerOrBadSetting made = roadprofile_Profiler_new(&settings);
    if (made.kind == roadprofile_ProfilerOrBadSetting_failed) throw BadSetting(made.failed);
    handle_ = made.ok;
  }

  Profiler(const Profiler &) = delete;
  Profiler &operator=(const Profiler &) = delete;
  ~Profiler() { roadprofile_drop_Profiler(&handle_); }

  void push_laser(std::span<const Reading> readings) {
    std::lock_guard lock(mutex_);
    check(roadprofile_Profiler_push_laser(&handle_, {readings.data(), readings.size()}));
  }

  void push_acceleration(std::span<const Reading> readings) {
    std::lock_guard lock(mutex_);
    check(roadprofile_Profiler_push_acceleration(&handle_, {readings.data(), readings.size()}));
  }

  void push_pulses(std::span<const int64_t> times_us, int64_t through_us) {
    std::lock_guard lock(mutex_);
    check(roadprofile_Profiler_push_pulses(&handle_, {times_us.data(), times_us.size()}, through_us));
  }

  void finish() {
    std::lock_guard lock(mutex_);
    roadprofile_Profiler_finish(&handle_);
  }

  // Returns null if no section is complete yet.
  Section next_section() {
    std::lock_guard lock(mutex_);
    roadprofile_SectionOrNone next = roadprofile_Profiler_next_section(&handle_);
    return Section(next.is_some ? new roadprofile_Section(next.value) : nullptr);
  }

  int64_t points_driven() const {
    std::lock_guard lock(mutex_);
    return roadprofile_Profiler_points_driven(&handle_);
  }

  int64_t points_delivered() const {
    std::lock_guard lock(mutex_);
    return roadprofile_Profiler_points_delivered(&handle_);
  }

 private:
  static void check(roadprofile_NothingOrRefusal outcome) {
    if (outcome.kind == roadprofile_NothingOrRefusal_failed) throw Refused(outcome.failed);
  }

  mutable std::mutex mutex_;
  roadprofile_Profiler handle_;
};

using RigSettings = roadprofile_RigSettings;
using RigSample = roadprofile_RigSample;
using Part = roadprofile_Part;

inline RigSettings default_rig_settings(double spacing_m, double speed_m_s, double rate_hz) {
  return roadprofile_default_rig_settings(spacing_m, speed_m_s, rate_hz);
}

struct BadRigSetting : std::invalid_argument {
  roadprofile_BadRigSetting setting;

  explicit BadRigSetting(roadprofile_BadRigSetting which)
      : invalid_argument(name(which) + " is out of range"), setting(which) {}

 private:
  static std::string name(roadprofile_BadRigSetting setting) {
    switch (setting) {
      case roadprofile_BadRigSetting_spacing_m: return "spacing_m";
      case roadprofile_BadRigSetting_speed_m_s: return "speed_m_s";
      case roadprofile_BadRigSetting_rate_hz: return "rate_hz";
      case roadprofile_BadRigSetting_wheelbase_m: return "wheelbase_m";
      case roadprofile_BadRigSetting_contact_length_m: return "contact_length_m";
      case roadprofile_BadRigSetting_fade_length_m: return "fade_length_m";
      case roadprofile_BadRigSetting_travel_m: return "travel_m";
      case roadprofile_BadRigSetting_height_scale: return "height_scale";
    }
    return "a setting";
  }
};

// None of the batch was taken, and the RigSignal can still be used.
struct RigRefused : std::invalid_argument {
  roadprofile_RigRefusal refusal;

  explicit RigRefused(roadprofile_RigRefusal why) : invalid_argument(describe(why)), refusal(why) {}

 private:
  static std::string describe(roadprofile_RigRefusal why) {
    auto point = [](int64_t at) { return "point " + std::to_string(at) + " of the batch"; };
    switch (why.kind) {
      case roadprofile_RigRefusal_negative_index: return point(why.negative_index) + " has a negative number";
      case roadprofile_RigRefusal_not_next: return point(why.not_next) + " doesn't have the next number";
      case roadprofile_RigRefusal_bad_height: return point(why.bad_height) + " is valid but has no finite height";
      case roadprofile_RigRefusal_finished: return "the signal has been finished";
      case roadprofile_RigRefusal_unknown_quality: return point(why.unknown_quality) + " has an unknown quality";
    }
    return "the batch was refused";
  }
};

// Calls take turns, so one thread may push while another collects.
class RigSignal {
 public:
  explicit RigSignal(const RigSettings &settings) {
    roadprofile_RigSignalOrBadRigSetting made = roadprofile_RigSignal_new(&settings);
    if (made.kind == roadprofile_RigSignalOrBadRigSetting_failed) throw BadRigSetting(made.failed);
    handle_ = made.ok;
  }

  RigSignal(const RigSignal &) = delete;
  RigSignal &operator=(const RigSignal &) = delete;
  ~RigSignal() { roadprofile_drop_RigSignal(&handle_); }

  // Takes a section's points, or saved ones. Their `position_m` isn't read.
  void push(std::span<const Point> points) {
    std::vector<roadprofile_RigPoint> batch;
    batch.reserve(points.size());
    for (const Point &point : points) {
      batch.push_back({.index = point.index, .quality = point.quality, .height_m = height_of(point)});
    }

    std::lock_guard lock(mutex_);
    roadprofile_NothingOrRigRefusal outcome = roadprofile_RigSignal_push(&handle_, {batch.data(), batch.size()});
    if (outcome.kind == roadprofile_NothingOrRigRefusal_failed) throw RigRefused(outcome.failed);
  }

  void finish() {
    std::lock_guard lock(mutex_);
    roadprofile_RigSignal_finish(&handle_);
  }

  // Returns nothing if the points so far don't settle the next sample, or if there are no more.
  std::optional<RigSample> next_sample() {
    std::lock_guard lock(mutex_);
    roadprofile_RigSampleOrNone next = roadprofile_RigSignal_next_sample(&handle_);
    return next.is_some ? std::optional(next.value) : std::nullopt;
  }

  // Returns nothing if the next part's end isn't known yet, or if there are no more.
  std::optional<Part> next_part() {
    std::lock_guard lock(mutex_);
    roadprofile_PartOrNone next = roadprofile_RigSignal_next_part(&handle_);
    return next.is_some ? std::optional(next.value) : std::nullopt;
  }

 private:
  // A saved point's `is_some` may hold any byte. The library aborts on one that isn't 0 or 1, and
  // C++ mustn't read it as a bool. Such a point is taken to have no height.
  static roadprofile_F64OrNone height_of(const Point &point) {
    unsigned char flag;
    std::memcpy(&flag, &point.height_m.is_some, 1);
    return {.is_some = flag == 1, .value = point.height_m.value};
  }

  std::mutex mutex_;
  roadprofile_RigSignal handle_;
};

}  // namespace roadprofile
