// Tests a RigSignal, on saved points and live ones.
#include <algorithm>
#include <atomic>
#include <cstring>
#include <thread>
#include <tuple>

#include "testing.hpp"

struct Played {
  std::vector<RigSample> samples;
  std::vector<Part> parts;

  void collect(RigSignal &signal) {
    while (auto sample = signal.next_sample()) samples.push_back(*sample);
    while (auto part = signal.next_part()) parts.push_back(*part);
  }

  bool operator==(const Played &other) const {
    auto sample = [](const RigSample &s) { return std::tuple(s.index, s.time_s, s.front_m, s.rear_m); };
    auto part = [](const Part &p) {
      return std::tuple(p.start_m, p.end_m, p.fate, p.start_time_s.is_some ? p.start_time_s.value : -1);
    };
    return std::ranges::equal(samples, other.samples, {}, sample, sample) &&
           std::ranges::equal(parts, other.parts, {}, part, part);
  }
};

static Point saved(int64_t index, double height_m, roadprofile_Quality quality = roadprofile_Quality_measured) {
  return {.index = index, .position_m = 0, .quality = quality, .height_m = {.is_some = true, .value = height_m}};
}

// These make 3 m of level road on the small rig.
static std::vector<Point> six_points(double height_m = 0.01) {
  std::vector<Point> points;
  for (int64_t index = 0; index < 6; index++) points.push_back(saved(index, height_m));
  return points;
}

// Each sample is one point farther on, and the wheelbase and a fade are two points each.
static RigSettings small_rig() {
  RigSettings settings = default_rig_settings(0.5, 25, 50);
  settings.wheelbase_m = settings.fade_length_m = 1;
  return settings;
}

static std::string push_error(RigSignal &signal, const std::vector<Point> &batch) {
  return message_of<RigRefused>([&] { signal.push(batch); });
}

static Played finish_and_collect(RigSignal &signal) {
  signal.finish();
  Played played;
  played.collect(signal);
  return played;
}

static Played play(const std::vector<Point> &points, const RigSettings &settings) {
  RigSignal signal(settings);
  signal.push(points);
  return finish_and_collect(signal);
}

// Says that there's one part, which is played from the start.
static bool is_played_whole(const Played &played, double length_m) {
  if (played.parts.size() != 1) return false;
  const Part &part = played.parts[0];
  return part.start_m == 0 && part.end_m == length_m && part.fate == roadprofile_Fate_played &&
         part.start_time_s.is_some && part.start_time_s.value == 0;
}

static void bad_saved_points_are_refused_and_change_nothing() {
  RigSignal signal(small_rig());
  auto refusal = [&](std::vector<Point> batch) { return push_error(signal, batch); };

  Point heightless = saved(3, 0.01);
  heightless.height_m.is_some = false;
  EXPECT(refusal({saved(-1, 0.01)}) == "point 0 of the batch has a negative number");
  EXPECT(refusal({saved(0, 0.01), saved(1, 0.01), saved(2, 0.01)}) == "no error");
  EXPECT(refusal({saved(3, 0.01), saved(5, 0.01)}) == "point 1 of the batch doesn't have the next number");
  EXPECT(refusal({saved(INT64_MAX, 0.01)}) == "point 0 of the batch doesn't have the next number");
  EXPECT(refusal({saved(3, 0.01), saved(4, NAN)}) == "point 1 of the batch is valid but has no finite height");
  EXPECT(refusal({heightless}) == "point 0 of the batch is valid but has no finite height");
  EXPECT(refusal({}) == "no error");
  EXPECT(refusal({saved(3, 0.01), saved(4, 0.05, roadprofile_Quality_no_laser)}) == "no error");
  signal.finish();
  Played played = finish_and_collect(signal);
  EXPECT(refusal({saved(5, 0.01)}) == "the signal has been finished");
  played.collect(signal);

  EXPECT(played.samples.size() == 8 && std::abs(played.samples[4].front_m - 0.001464) < 0.0000005);
  EXPECT(played.parts.size() == 2 && played.parts[1].fate == roadprofile_Fate_invalid);
}

static void a_saved_point_of_unknown_quality_is_refused() {
  RigSignal signal(small_rig());
  for (roadprofile_Quality quality : {6, 255}) {
    for (bool has_height : {true, false}) {
      std::vector<Point> damaged = six_points();
      damaged[3].quality = quality;
      damaged[3].height_m.is_some = has_height;
      EXPECT(push_error(signal, damaged) == "point 3 of the batch has an unknown quality");
    }
  }

  signal.push(six_points());
  Played played = finish_and_collect(signal);
  double front_mm[] = {0, 1.464, 8.536, 10, 10, 8.536, 1.464, 0, 0, 0};
  EXPECT(std::ranges::equal(played.samples, front_mm, [](const RigSample &sample, double height_mm) {
    return std::abs(sample.front_m * 1000 - height_mm) < 0.0005;
  }));
  EXPECT(is_played_whole(played, 3));
}

// Whatever byte of a saved point is damaged, and however, its batch is either played or refused whole.
static void any_saved_point_is_taken_or_refused() {
  RigSettings settings = small_rig();
  settings.wheelbase_m = 2.7;
  settings.height_scale = 2;
  std::vector<Point> sound = six_points();
  sound[5].quality = roadprofile_Quality_no_laser;
  Played expected = play(sound, settings);

  std::minstd_rand random;
  for (size_t at = 0; at < sound.size() * sizeof(Point); at++) {
    for (int value = 0; value < 256; value++) {
      for (int others : {0, 3}) {
        std::vector<Point> damaged = sound;
        auto *bytes = reinterpret_cast<unsigned char *>(damaged.data());
        bytes[at] = value;
        for (int n = 0; n < others; n++) bytes[random() % (sound.size() * sizeof(Point))] = random();

        RigSignal signal(settings);
        if (push_error(signal, damaged) == "no error") {
          Played played = finish_and_collect(signal);
          EXPECT(played.parts.front().start_m == 0 && played.parts.back().end_m == 3);
          for (auto &sample : played.samples) EXPECT(std::abs(sample.front_m) <= settings.travel_m);
        } else {
          signal.push(sound);
          EXPECT(finish_and_collect(signal) == expected);
        }
      }
    }
  }
}

static void each_bad_rig_setting_gets_its_own_name() {
  std::pair<double RigSettings::*, std::string> fields[] = {
      {&RigSettings::spacing_m, "spacing_m"},
      {&RigSettings::speed_m_s, "speed_m_s"},
      {&RigSettings::rate_hz, "rate_hz"},
      {&RigSettings::wheelbase_m, "wheelbase_m"},
      {&RigSettings::contact_length_m, "contact_length_m"},
      {&RigSettings::fade_length_m, "fade_length_m"},
      {&RigSettings::travel_m, "travel_m"},
      {&RigSettings::height_scale, "height_scale"},
  };
  for (auto [field, name] : fields) {
    RigSettings settings = default_rig_settings(0.025, 20, 1000);
    settings.*field = NAN;
    EXPECT(message_of<BadRigSetting>([&] { RigSignal{settings}; }) == name + " is out of range");
  }
}

static void one_saved_drive_is_played_at_several_scales() {
  RigSettings settings = small_rig();
  EXPECT(settings.height_scale == 1);

  for (auto [scale, height_m] : {std::pair(0.25, 0.005), {1, 0.02}, {1.5, 0.03}}) {
    settings.height_scale = scale;
    Played played = play(six_points(0.02), settings);
    EXPECT(played.samples.size() == 10);
    EXPECT(played.samples[3].front_m == height_m && played.samples[5].rear_m == height_m);
  }
}

static void a_live_drive_played_on_another_thread_is_the_same_as_a_saved_one() {
  Car car(stop_and_go, wavy_road);
  Profiler profiler(default_settings(Car::pulse_length_m));
  RigSettings settings = default_rig_settings(0.025, 20, 1000);
  RigSignal live(settings);
  std::vector<Point> points;
  std::atomic<bool> is_done = false;
  std::jthread logger([&] {
    for (int second = 1; second <= 50; second++) {
      push(profiler, car.drive(1'000'000));
      if (second == 50) profiler.finish();
      while (Section section = profiler.next_section()) {
        live.push(items(section->points));
        for (Point point : items(section->points)) points.push_back(point);
      }
    }
    live.finish();
    is_done = true;
  });

  Played played;
  while (!is_done) played.collect(live);
  played.collect(live);
  EXPECT(played == play(points, settings) && played.parts.size() == 5 && played.samples.size() > 30'000);

  // The road's steepest slope is under 0.0085, and a fade adds under 0.004.
  for (size_t n = 1; n < played.samples.size(); n++) {
    EXPECT(std::abs(played.samples[n].front_m - played.samples[n - 1].front_m) * 1000 < 0.0125 * 20);
  }
}

static void a_hundred_kilometers_are_played_without_drift() {
  RigSignal signal(default_rig_settings(0.025, 20, 204.8));
  Played played;
  std::vector<Point> batch(4000);
  for (int64_t index = 0; index < 4'000'000;) {
    for (Point &point : batch) point = saved(index++, 0.01);
    signal.push(batch);
    played.collect(signal);
    EXPECT(!played.samples.empty());
  }
  signal.finish();
  played.collect(signal);

  EXPECT(played.samples.size() == 1'024'031);
  for (int64_t n = 0; n < 1'024'031; n++) {
    const RigSample &sample = played.samples[n];
    EXPECT(sample.index == n && sample.time_s == n / 204.8);
    EXPECT((sample.front_m == 0.01) == (n >= 23 && n <= 1'023'979));
  }
  EXPECT(played.samples.back().front_m == 0 && played.samples.back().rear_m == 0);
  EXPECT(is_played_whole(played, 100'000));
}

static void a_hump_that_gets_too_tall_is_flattened() {
  std::vector<Point> hump;
  for (int index = 0; index <= 800; index++) {
    hump.push_back(saved(index, std::max(0, 80 - std::abs(index - 400)) / 1000.0));
  }
  auto tallest_mm = [](const Played &played) {
    return std::ranges::max(played.samples, {}, &RigSample::front_m).front_m * 1000;
  };

  // At this scale, its top is exactly the travel.
  RigSettings settings = default_rig_settings(0.025, 20, 1000);
  settings.height_scale = 1.25;
  Played whole = play(hump, settings);
  EXPECT(is_played_whole(whole, 20.025));
  EXPECT(whole.samples.size() == 1148 && std::abs(tallest_mm(whole) - 97.5) <= 0.01);

  settings.height_scale = 1.5;
  Played cut = play(hump, settings);
  EXPECT(cut.samples.size() == 1114 && std::abs(tallest_mm(cut) - 19.72) <= 0.01);
  EXPECT(cut.parts.size() == 3);
  const Part &top = cut.parts[1], &after = cut.parts[2];
  EXPECT(top.fate == roadprofile_Fate_beyond_travel && top.start_m == 9.675 && top.end_m == 10.35);
  EXPECT(after.fate == roadprofile_Fate_played && std::abs(after.start_time_s.value - 0.48375) < 1e-12);
}

static void a_damaged_flag_counts_as_no_height() {
  for (int flag : {2, 255}) {
    std::vector<Point> damaged = six_points();
    std::memset(&damaged[3].height_m.is_some, flag, 1);
    RigSignal signal(small_rig());
    EXPECT(push_error(signal, damaged) == "point 3 of the batch is valid but has no finite height");

    damaged[3].quality = roadprofile_Quality_no_laser;
    signal.push(damaged);
    Part part = finish_and_collect(signal).parts.at(1);
    EXPECT(part.fate == roadprofile_Fate_invalid && part.start_m == 1.5 && part.end_m == 2);
  }
}

int main() {
  bad_saved_points_are_refused_and_change_nothing();
  a_saved_point_of_unknown_quality_is_refused();
  any_saved_point_is_taken_or_refused();
  each_bad_rig_setting_gets_its_own_name();
  one_saved_drive_is_played_at_several_scales();
  a_live_drive_played_on_another_thread_is_the_same_as_a_saved_one();
  a_hundred_kilometers_are_played_without_drift();
  a_hump_that_gets_too_tall_is_flattened();
  a_damaged_flag_counts_as_no_height();
}
