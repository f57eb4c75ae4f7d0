// A simulated test car, which stands in for real instruments.
#pragma once

#include <cmath>
#include <functional>
#include <numbers>
#include <random>
#include <vector>

#include "roadprofile.hpp"

// What the instruments gave since they were last read.
struct Batch {
  std::vector<roadprofile::Reading> laser, acceleration;
  std::vector<int64_t> pulses;
  int64_t through_us;
};

inline double wave(double cycles) { return std::sin(2 * std::numbers::pi * cycles); }

class Car {
 public:
  static constexpr double pulse_length_m = 0.00196;

  // `speed` is by the time in seconds. `road` is by position, and is NaN where the laser is blind.
  Car(std::function<double(double)> speed, std::function<double(double)> road)
      : speed_(speed), road_(road) {}

  // Drives on, with the laser at 16,129 Hz and the accelerometer at a sixteenth of that.
  Batch drive(int64_t duration_us) {
    Batch batch{{}, {}, {}, through_us_ += duration_us};
    for (; now_us_ + step_us <= through_us_; now_us_ += step_us) {
      double t = now_us_ * 1e-6, speed = speed_(t);
      batch.laser.push_back({now_us_, 0.35 + bounce(t) - road_(position_m_) + noise(0.0002)});
      if (now_us_ % (16 * step_us) == 0) {
        double bouncing = -std::pow(2 * std::numbers::pi * bounce_hz, 2) * bounce(t);
        batch.acceleration.push_back({now_us_, 9.83 + bouncing + noise(0.002)});
      }

      double next_m = position_m_ + speed * step_us * 1e-6;
      for (; pulse_count_ * pulse_length_m < next_m; pulse_count_++) {
        double wait_us = (pulse_count_ * pulse_length_m - position_m_) / speed * 1e6;
        batch.pulses.push_back(now_us_ + static_cast<int64_t>(wait_us));
      }
      position_m_ = next_m;
    }

    batch.through_us = now_us_ - 1;
    return batch;
  }

 private:
  static constexpr int64_t step_us = 62;
  static constexpr double bounce_hz = 1.3;

  static double bounce(double t) { return 0.03 * wave(bounce_hz * t); }
  double noise(double limit) { return limit * (random_() / 1073741823.0 - 1); }

  std::function<double(double)> speed_, road_;
  std::minstd_rand random_;
  int64_t now_us_ = 0, through_us_ = 0, pulse_count_ = 0;
  double position_m_ = 0;
};
