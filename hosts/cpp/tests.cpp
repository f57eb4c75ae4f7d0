// Tests the built library, as a C++ logger sees it.
#include <algorithm>
#include <atomic>
#include <cstdio>
#include <ctime>
#include <future>
#include <thread>
#include <tuple>

#include "car.hpp"

using namespace roadprofile;

#define EXPECT(condition) \
  if (!(condition)) throw std::runtime_error("line " + std::to_string(__LINE__) + ": " #condition)

static double wavy_road(double x) { return 0.004 * wave(x / 7) + 0.001 * wave(x / 1.3); }

static void push(Profiler &profiler, const Batch &batch) {
  profiler.push_laser(batch.laser);
  profiler.push_acceleration(batch.acceleration);
  profiler.push_pulses(batch.pulses, batch.through_us);
}

static void collect(Profiler &profiler, std::vector<Point> &points) {
  while (Section section = profiler.next_section()) {
    for (Point point : items(section->points)) points.push_back(point);
  }
}

template <class Error>
static std::string message_of(std::function<void()> call) {
  try {
    call();
  } catch (const Error &error) {
    return error.what();
  }
  return "no error";
}

static void the_road_comes_back_without_the_bounce() {
  Car car([](double t) { return 20 + 6 * wave(t / 17); }, wavy_road);
  Profiler profiler(default_settings(Car::pulse_length_m));
  std::vector<Point> points;
  for (int tick = 0; tick < 300; tick++) {
    push(profiler, car.drive(100'000));
    collect(profiler, points);
  }

  EXPECT(points.size() == 16'000);
  for (size_t i = 3200; i < points.size(); i++) {
    EXPECT(points[i].quality == roadprofile_Quality_measured && points[i].height_m.is_some);
    EXPECT(std::abs(points[i].height_m.value - wavy_road(points[i].position_m)) < 0.0005);
  }
}

static void mistakes_are_named_and_change_nothing() {
  Settings settings = default_settings(0.025);
  settings.spacing_m = 25;
  EXPECT(message_of<BadSetting>([&] { Profiler{settings}; }) == "spacing_m is out of range");

  Profiler profiler(default_settings(0.025));
  std::vector<Reading> millimeters = {{0, 0.35}, {62, 350}};
  std::vector<int64_t> repeated = {5, 6, 6}, negative = {-1};
  EXPECT(message_of<Refused>([&] { profiler.push_laser(millimeters); }) ==
         "reading 1 has an impossible value");
  EXPECT(message_of<Refused>([&] { profiler.push_pulses(repeated, 9); }) ==
         "reading 2 is out of order");
  EXPECT(message_of<Refused>([&] { profiler.push_pulses(negative, 9); }) ==
         "reading 0 has an impossible time");

  profiler.push_laser({});
  profiler.push_pulses(std::span(repeated).first(2), INT64_MAX);
  profiler.finish();
  EXPECT(message_of<Refused>([&] { profiler.push_laser({}); }) == "the drive has been finished");
  EXPECT(profiler.next_section()->points.size == 1 && !profiler.next_section());
  EXPECT(profiler.points_driven() == 1 && profiler.points_delivered() == 1);
}

static void each_bad_setting_gets_its_own_name() {
  std::pair<double Settings::*, std::string> fields[] = {
      {&Settings::pulse_length_m, "pulse_length_m"},
      {&Settings::spacing_m, "spacing_m"},
      {&Settings::section_length_m, "section_length_m"},
      {&Settings::min_speed_m_s, "min_speed_m_s"},
      {&Settings::max_bridge_m, "max_bridge_m"},
      {&Settings::max_acceleration_gap_s, "max_acceleration_gap_s"},
      {&Settings::cutoff_wavelength_m, "cutoff_wavelength_m"},
      {&Settings::min_run_m, "min_run_m"},
      {&Settings::bump_height_m, "bump_height_m"},
      {&Settings::bump_length_m, "bump_length_m"},
  };
  for (auto [field, name] : fields) {
    Settings settings = default_settings(0.025);
    settings.*field = -1;
    EXPECT(message_of<BadSetting>([&] { Profiler{settings}; }) == name + " is out of range");
  }
}

static void a_thread_for_each_instrument_gives_the_same_profile() {
  Car car([](double t) { return std::max(0.0, 12 + 14 * wave(t / 20)); }, wavy_road);
  std::vector<Batch> batches;
  for (int tick = 0; tick < 6000; tick++) batches.push_back(car.drive(5000));

  Profiler alone(default_settings(Car::pulse_length_m)), shared(default_settings(Car::pulse_length_m));
  std::vector<Point> expected, points;
  for (auto &batch : batches) push(alone, batch);
  alone.finish();
  collect(alone, expected);

  std::atomic<int> done = 0;
  auto instrument = [&](auto push_one) {
    return std::jthread([&, push_one] {
      for (auto &batch : batches) push_one(batch);
      done++;
    });
  };
  auto laser = instrument([&](Batch &batch) { shared.push_laser(batch.laser); });
  auto accelerometer = instrument([&](Batch &batch) { shared.push_acceleration(batch.acceleration); });
  auto wheel = instrument([&](Batch &batch) { shared.push_pulses(batch.pulses, batch.through_us); });
  while (done < 3) collect(shared, points);
  shared.finish();
  collect(shared, points);

  EXPECT(expected.size() > 16'000);
  EXPECT(std::ranges::equal(points, expected, [](const Point &a, const Point &b) {
    return a.index == b.index && a.quality == b.quality &&
           (!a.height_m.is_some || a.height_m.value == b.height_m.value);
  }));
}

static void a_long_drive_stays_accurate_and_keeps_up() {
  // It's half an hour, with a stop of ten minutes in the middle.
  Car car([](double t) { return t > 600 && t < 1200 ? 0.0 : 25.0; }, wavy_road);
  Profiler profiler(default_settings(Car::pulse_length_m));
  int64_t next_index = 0, invalid_points = 0;
  for (int second = 0; second < 1800; second++) {
    push(profiler, car.drive(1'000'000));
    while (Section section = profiler.next_section()) {
      for (Point point : items(section->points)) {
        EXPECT(point.index == next_index++);
        invalid_points += !point.height_m.is_some;
        if (point.position_m < 80 || std::abs(point.position_m - 15'000) < 80) continue;
        double error_m = std::abs(point.height_m.value - wavy_road(point.position_m));
        EXPECT(point.height_m.is_some && error_m < 0.0005);
      }
    }

    // The profile is never more than a section, a window and a bump's length behind the car.
    EXPECT((profiler.points_driven() - next_index) * 0.025 < 100 + 162 + 4 + 2);
  }

  EXPECT(next_index == 1'192'000 && invalid_points >= 1 && invalid_points <= 2);
}

using Road = std::function<double(double)>;
using Bumps = std::vector<roadprofile_Bump>;

static Settings bump_settings(double spacing_m = 0.025, double bump_length_m = 4, double cutoff_m = 90) {
  Settings settings = default_settings(Car::pulse_length_m);
  settings.spacing_m = spacing_m;
  settings.bump_length_m = bump_length_m;
  settings.cutoff_wavelength_m = cutoff_m;
  return settings;
}

// Returns the entries within 30 m of a feature. Its road and their peaks are both measured from it.
static Bumps bumps_at(double place_m, Road road, Settings settings = bump_settings()) {
  double speed_m_s = 20;
  Car car([&](double) { return speed_m_s; }, [&](double x) { return road(x - place_m); });
  Profiler profiler(settings);
  for (int second = 0; second < 30; second++) push(profiler, car.drive(1'000'000));
  profiler.finish();

  Bumps bumps;
  while (Section section = profiler.next_section()) {
    for (roadprofile_Bump bump : items(section->bumps)) {
      bump.peak_m -= place_m;
      if (std::abs(bump.peak_m) <= 30) bumps.push_back(bump);
    }
  }
  return bumps;
}

static std::vector<Bumps> at_every_place(Road road, Settings settings = bump_settings()) {
  std::vector<std::future<Bumps>> drives;
  for (int n = 0; n < 40; n++) {
    drives.push_back(std::async(std::launch::async, bumps_at, 300 + 0.0253 * n, road, settings));
  }

  std::vector<Bumps> lists;
  for (auto &drive : drives) lists.push_back(drive.get());
  return lists;
}

static bool is_one(const Bumps &bumps, double low_mm, double high_mm) {
  return bumps.size() == 1 && low_mm <= bumps[0].height_m * 1000 && bumps[0].height_m * 1000 <= high_mm;
}

static double step(double x) { return x > 0 ? 0.1 : 0; }

static Road patch(double height_m, double length_m) {
  return [=](double x) { return x > 0 && x < length_m ? height_m : 0; };
}

static void a_sharp_change_of_grade_is_listed_once() {
  for (auto [grade, low_mm, high_mm] : {std::tuple(0.04, 70, 82), {-0.04, -82, -70}, {0.1, 180, 205}}) {
    for (Bumps bumps : at_every_place([grade](double x) { return -grade * std::min(90.0, std::abs(x)); })) {
      EXPECT(is_one(bumps, low_mm, high_mm) && std::abs(bumps[0].peak_m) <= 0.2);
    }
  }
}

static void each_hump_in_a_row_is_listed_once() {
  auto hump = [](double x) { return 0.075 * std::max(0.0, 1 - std::abs(x - 1.5) / 1.5); };
  auto row = [&](double x) { return hump(x) + hump(x - 3.3) + hump(x - 6.6) + hump(x - 9.9); };
  std::vector<double> heights_m[4];
  for (Bumps bumps : at_every_place(row)) {
    int humps = 0, dips = 0;
    for (roadprofile_Bump bump : bumps) {
      if (bump.height_m < 0) {
        EXPECT(++dips == 1);
      } else {
        EXPECT(humps < 4 && std::abs(bump.peak_m - (1.5 + 3.3 * humps)) <= 0.2);
        heights_m[humps++].push_back(bump.height_m);
        dips = 0;
      }
    }
    EXPECT(humps == 4);
  }

  for (auto &heights : heights_m) EXPECT(std::ranges::max(heights) - std::ranges::min(heights) <= 0.005);
  for (Bumps bumps : at_every_place(hump)) EXPECT(is_one(bumps, 73, 76));
}

static void a_step_is_no_bump_at_a_wide_spacing() {
  for (auto [spacing_m, length_m] : {std::pair(0.25, 0.5), {0.5, 1}, {0.5, 0.5}}) {
    for (Bumps bumps : at_every_place(step, bump_settings(spacing_m, length_m))) EXPECT(bumps.empty());
  }

  // A pothole that's shared by two points is half as deep in each.
  for (Bumps bumps : at_every_place(patch(-0.05, 0.5), bump_settings(0.5, 0.5))) EXPECT(is_one(bumps, -51, -24));
}

static void the_bump_length_is_at_most_half_the_cutoff() {
  auto refusal = [](double cutoff_m, double length_m) {
    return message_of<BadSetting>([&] { Profiler{bump_settings(0.025, length_m, cutoff_m)}; });
  };
  for (auto [cutoff_m, length_m] : {std::pair(30.0, 20.0), {30, 15.001}, {10, 10}}) {
    EXPECT(refusal(cutoff_m, length_m) == "bump_length_m is out of range");
  }
  EXPECT(refusal(5, 4) == "cutoff_wavelength_m is out of range");

  for (auto [cutoff_m, length_m] : {std::pair(30, 15), {10, 5}, {90, 20}}) {
    for (Bumps bumps : at_every_place(step, bump_settings(0.025, length_m, cutoff_m))) EXPECT(bumps.empty());
  }
}

static void a_patch_of_the_full_length_is_listed_at_its_height() {
  for (Bumps bumps : at_every_place(patch(0.025, 4))) EXPECT(is_one(bumps, 24, 26));
  for (Bumps bumps : at_every_place(patch(-0.025, 4))) EXPECT(is_one(bumps, -26, -24));
  for (Bumps bumps : at_every_place(patch(0.025, 3.9), bump_settings(0.3))) EXPECT(is_one(bumps, 24, 26));
  for (double place_m : {300.0125, 300.00625}) {
    EXPECT(is_one(bumps_at(place_m, patch(0.025, 4)), 24, 26));
    EXPECT(is_one(bumps_at(place_m, patch(-0.025, 4)), -26, -24));
  }
}

// It's a pothole if its height is negative.
struct Patch {
  double start_m, end_m, height_mm;
};
using Patches = std::vector<Patch>;

static Road patched(Patches patches) {
  return [=](double x) {
    auto found = std::ranges::find_if(patches, [&](Patch p) { return p.start_m < x && x < p.end_m; });
    return found == patches.end() ? 0 : found->height_mm / 1000;
  };
}

// Says that each patch has one entry, whose height is off by `low_mm` to `high_mm`. The only others
// allowed are one of the opposite kind between each two.
static bool lists_each_once(const Bumps &bumps, const Patches &patches, double low_mm, double high_mm) {
  auto peaks_in = [&](size_t at, double start_m, double end_m) {
    return at < bumps.size() && start_m < bumps[at].peak_m && bumps[at].peak_m < end_m;
  };

  size_t at = 0;
  for (size_t n = 0; n < patches.size(); n++) {
    auto [start_m, end_m, height_mm] = patches[n];
    if (n > 0 && peaks_in(at, patches[n - 1].end_m, start_m) && bumps[at].height_m * height_mm < 0) at++;
    if (!peaks_in(at, start_m, end_m)) return false;
    double off_mm = bumps[at++].height_m * 1000 - height_mm;
    if (off_mm < low_mm || off_mm > high_mm) return false;
  }
  return at == bumps.size();
}

static Patches two_patches(double height_mm) { return {{0, 3.4, height_mm}, {6.6, 10.4, height_mm}}; }

static void two_patches_are_each_listed_once() {
  for (double spacing_m : {0.025, 0.005, 0.01, 0.05}) {
    for (Patches patches : {two_patches(50), two_patches(-50)}) {
      for (Bumps bumps : at_every_place(patched(patches), bump_settings(spacing_m))) {
        EXPECT(lists_each_once(bumps, patches, -2, 2));
      }
    }
  }

  Bumps finest = bumps_at(300, patched(two_patches(50)), bump_settings(0.001));
  EXPECT(lists_each_once(finest, two_patches(50), -2, 2));
}

static void two_patches_on_a_wavy_road_are_each_listed_once() {
  auto road = [flat = patched(two_patches(50))](double x) {
    return flat(x) + 0.008 * wave(x / 31) + 0.002 * wave(x / 7) + 0.0004 * wave(x / 1.3);
  };
  for (Bumps bumps : at_every_place(road)) EXPECT(lists_each_once(bumps, two_patches(50), 0, 6));
}

static void three_patches_are_each_listed_once() {
  Patches patches = {{0, 2.1, 60}, {5.25, 8.55, 50}, {9.75, 10.45, 30}};
  for (Bumps bumps : at_every_place(patched(patches))) EXPECT(lists_each_once(bumps, patches, -2, 2));
}

static void the_road_between_a_step_and_a_pothole_is_listed_at_most_once() {
  for (Bumps bumps : at_every_place([](double x) { return x <= 0 ? 0 : x > 2 && x < 2.8 ? 0.01 : 0.05; })) {
    if (bumps.size() == 2) {
      EXPECT(bumps[0].height_m > 0 && 0 < bumps[0].peak_m && bumps[0].peak_m < 2);
      bumps.erase(bumps.begin());
    }
    EXPECT(is_one(bumps, -42, -38));
  }
}

static void bumps_that_are_close_stay_separate() {
  for (double length_m : {0.1, 1.0}) {
    Patches patches = {{0, length_m, 30}, {length_m + 0.1, 2 * length_m + 0.1, 30}};
    for (Bumps bumps : at_every_place(patched(patches))) {
      EXPECT(bumps.size() == 2 && lists_each_once(bumps, patches, -1, 1));
    }
  }
}

static void the_largest_window_keeps_up_with_the_car() {
  Car car([](double) { return 20.0; }, wavy_road);
  Profiler profiler(bump_settings(0.001, 20));
  std::vector<Point> points;
  std::clock_t start = std::clock();
  for (int second = 0; second < 15; second++) push(profiler, car.drive(1'000'000));
  profiler.finish();
  collect(profiler, points);
  EXPECT(points.size() > 299'900 && std::clock() - start < 15 * CLOCKS_PER_SEC);
}

struct Played {
  std::vector<RigSample> samples;
  std::vector<Part> parts;

  void collect(RigSignal &signal) {
    while (auto sample = signal.next_sample()) samples.push_back(*sample);
    while (auto part = signal.next_part()) parts.push_back(*part);
  }

  bool operator==(const Played &other) const {
    auto sample = [](const RigSample &s) { return std::tuple(s.index, s.time_s, s.front_m, s.rear_m); };
    auto part = [](const Part &p) {
      return std::tuple(p.start_m, p.end_m, p.fate, p.start_time_s.is_some ? p.start_time_s.value : -1);
    };
    return std::ranges::equal(samples, other.samples, {}, sample, sample) &&
           std::ranges::equal(parts, other.parts, {}, part, part);
  }
};

static Point saved(int64_t index, double height_m, roadprofile_Quality quality = roadprofile_Quality_measured) {
  return {.index = index, .position_m = 0, .quality = quality, .height_m = {.is_some = true, .value = height_m}};
}

static void bad_saved_points_are_refused_and_change_nothing() {
  RigSettings settings = default_rig_settings(0.5, 25, 50);
  settings.wheelbase_m = settings.fade_length_m = 1;
  RigSignal signal(settings);
  auto refusal = [&](std::vector<Point> batch) { return message_of<RigRefused>([&] { signal.push(batch); }); };

  Point heightless = saved(3, 0.01);
  heightless.height_m.is_some = false;
  EXPECT(refusal({saved(-1, 0.01)}) == "point 0 of the batch has a negative number");
  EXPECT(refusal({saved(0, 0.01), saved(1, 0.01), saved(2, 0.01)}) == "no error");
  EXPECT(refusal({saved(3, 0.01), saved(5, 0.01)}) == "point 1 of the batch doesn't have the next number");
  EXPECT(refusal({saved(INT64_MAX, 0.01)}) == "point 0 of the batch doesn't have the next number");
  EXPECT(refusal({saved(3, 0.01), saved(4, NAN)}) == "point 1 of the batch is valid but has no finite height");
  EXPECT(refusal({heightless}) == "point 0 of the batch is valid but has no finite height");
  EXPECT(refusal({}) == "no error");
  EXPECT(refusal({saved(3, 0.01), saved(4, 0.05, roadprofile_Quality_no_laser)}) == "no error");
  signal.finish();
  signal.finish();
  EXPECT(refusal({saved(5, 0.01)}) == "the signal has been finished");

  Played played;
  played.collect(signal);
  EXPECT(played.samples.size() == 8 && std::abs(played.samples[4].front_m - 0.001464) < 0.0000005);
  EXPECT(played.parts.size() == 2 && played.parts[1].fate == roadprofile_Fate_invalid);
}

static void a_saved_point_of_unknown_quality_is_refused() {
  RigSettings settings = default_rig_settings(0.5, 25, 50);
  settings.wheelbase_m = settings.fade_length_m = 1;
  RigSignal signal(settings);
  std::vector<Point> sound;
  for (int64_t index = 0; index < 6; index++) sound.push_back(saved(index, 0.01));

  for (roadprofile_Quality quality : {6, 255}) {
    for (bool has_height : {true, false}) {
      std::vector<Point> damaged = sound;
      damaged[3].quality = quality;
      damaged[3].height_m.is_some = has_height;
      EXPECT(message_of<RigRefused>([&] { signal.push(damaged); }) ==
             "point 3 of the batch has an unknown quality");
    }
  }

  signal.push(sound);
  signal.finish();
  Played played;
  played.collect(signal);
  double front_mm[] = {0, 1.464, 8.536, 10, 10, 8.536, 1.464, 0, 0, 0};
  EXPECT(std::ranges::equal(played.samples, front_mm, [](const RigSample &sample, double height_mm) {
    return std::abs(sample.front_m * 1000 - height_mm) < 0.0005;
  }));

  const Part &part = played.parts.at(0);
  EXPECT(played.parts.size() == 1 && part.start_m == 0 && part.end_m == 3);
  EXPECT(part.fate == roadprofile_Fate_played && part.start_time_s.is_some && part.start_time_s.value == 0);
}

// Whatever byte of a saved point is damaged, and however, its batch is either played or refused whole.
static void any_saved_point_is_taken_or_refused() {
  RigSettings settings = default_rig_settings(0.5, 25, 50);
  settings.fade_length_m = 1;
  settings.height_scale = 2;
  auto play = [](RigSignal &signal) {
    signal.finish();
    Played played;
    played.collect(signal);
    return played;
  };

  std::vector<Point> sound;
  for (int64_t index = 0; index < 6; index++) sound.push_back(saved(index, 0.01));
  sound[5].quality = roadprofile_Quality_no_laser;
  RigSignal undamaged(settings);
  undamaged.push(sound);
  Played expected = play(undamaged);

  std::minstd_rand random;
  for (size_t at = 0; at < sound.size() * sizeof(Point); at++) {
    for (int value = 0; value < 256; value++) {
      for (int others : {0, 3}) {
        std::vector<Point> damaged = sound;
        auto *bytes = reinterpret_cast<unsigned char *>(damaged.data());
        bytes[at] = value;
        for (int n = 0; n < others; n++) bytes[random() % (sound.size() * sizeof(Point))] = random();

        RigSignal signal(settings);
        if (message_of<RigRefused>([&] { signal.push(damaged); }) == "no error") {
          Played played = play(signal);
          EXPECT(played.parts.front().start_m == 0 && played.parts.back().end_m == 3);
          for (auto &sample : played.samples) EXPECT(std::abs(sample.front_m) <= settings.travel_m);
        } else {
          signal.push(sound);
          EXPECT(play(signal) == expected);
        }
      }
    }
  }
}

static void each_bad_rig_setting_gets_its_own_name() {
  std::pair<double RigSettings::*, std::string> fields[] = {
      {&RigSettings::spacing_m, "spacing_m"},
      {&RigSettings::speed_m_s, "speed_m_s"},
      {&RigSettings::rate_hz, "rate_hz"},
      {&RigSettings::wheelbase_m, "wheelbase_m"},
      {&RigSettings::contact_length_m, "contact_length_m"},
      {&RigSettings::fade_length_m, "fade_length_m"},
      {&RigSettings::travel_m, "travel_m"},
      {&RigSettings::height_scale, "height_scale"},
  };
  for (auto [field, name] : fields) {
    RigSettings settings = default_rig_settings(0.025, 20, 1000);
    settings.*field = NAN;
    EXPECT(message_of<BadRigSetting>([&] { RigSignal{settings}; }) == name + " is out of range");
  }
}

static void one_saved_drive_is_played_at_several_scales() {
  std::vector<Point> points;
  for (int64_t index = 0; index < 6; index++) points.push_back(saved(index, 0.02));
  RigSettings settings = default_rig_settings(0.5, 25, 50);
  settings.wheelbase_m = settings.fade_length_m = 1;
  EXPECT(settings.height_scale == 1);

  for (auto [scale, height_m] : {std::pair(0.25, 0.005), {1, 0.02}, {1.5, 0.03}}) {
    settings.height_scale = scale;
    RigSignal signal(settings);
    signal.push(points);
    signal.finish();
    Played played;
    played.collect(signal);
    EXPECT(played.samples.size() == 10);
    EXPECT(played.samples[3].front_m == height_m && played.samples[5].rear_m == height_m);
  }
}

static void a_live_drive_played_on_another_thread_is_the_same_as_a_saved_one() {
  Car car([](double t) { return std::max(0.0, 12 + 14 * wave(t / 20)); }, wavy_road);
  Profiler profiler(default_settings(Car::pulse_length_m));
  RigSettings settings = default_rig_settings(0.025, 20, 1000);
  RigSignal live(settings), later(settings);
  std::vector<Point> points;
  std::atomic<bool> is_done = false;
  std::jthread logger([&] {
    for (int second = 1; second <= 50; second++) {
      push(profiler, car.drive(1'000'000));
      if (second == 50) profiler.finish();
      while (Section section = profiler.next_section()) {
        live.push(items(section->points));
        for (Point point : items(section->points)) points.push_back(point);
      }
    }
    live.finish();
    is_done = true;
  });

  Played played, expected;
  while (!is_done) played.collect(live);
  played.collect(live);
  later.push(points);
  later.finish();
  expected.collect(later);
  EXPECT(played == expected && played.parts.size() == 5 && played.samples.size() > 30'000);

  // The road's steepest slope is under 0.0085, and a fade adds under 0.004.
  for (size_t n = 1; n < played.samples.size(); n++) {
    EXPECT(std::abs(played.samples[n].front_m - played.samples[n - 1].front_m) * 1000 < 0.0125 * 20);
  }
}

static void a_hundred_kilometers_are_played_without_drift() {
  RigSignal signal(default_rig_settings(0.025, 20, 204.8));
  Played played;
  std::vector<Point> batch(4000);
  for (int64_t index = 0; index < 4'000'000;) {
    for (Point &point : batch) point = saved(index++, 0.01);
    signal.push(batch);
    played.collect(signal);
    EXPECT(!played.samples.empty());
  }
  signal.finish();
  played.collect(signal);

  EXPECT(played.samples.size() == 1'024'031);
  for (int64_t n = 0; n < 1'024'031; n++) {
    const RigSample &sample = played.samples[n];
    EXPECT(sample.index == n && sample.time_s == n / 204.8);
    EXPECT((sample.front_m == 0.01) == (n >= 23 && n <= 1'023'979));
  }
  EXPECT(played.samples.back().front_m == 0 && played.samples.back().rear_m == 0);

  const Part &part = played.parts.at(0);
  EXPECT(played.parts.size() == 1 && part.start_m == 0 && part.end_m == 100'000);
  EXPECT(part.fate == roadprofile_Fate_played && part.start_time_s.is_some && part.start_time_s.value == 0);
}

int main() {
  the_road_comes_back_without_the_bounce();
  mistakes_are_named_and_change_nothing();
  each_bad_setting_gets_its_own_name();
  a_thread_for_each_instrument_gives_the_same_profile();
  a_long_drive_stays_accurate_and_keeps_up();
  a_sharp_change_of_grade_is_listed_once();
  each_hump_in_a_row_is_listed_once();
  a_step_is_no_bump_at_a_wide_spacing();
  the_bump_length_is_at_most_half_the_cutoff();
  a_patch_of_the_full_length_is_listed_at_its_height();
  two_patches_are_each_listed_once();
  two_patches_on_a_wavy_road_are_each_listed_once();
  three_patches_are_each_listed_once();
  the_road_between_a_step_and_a_pothole_is_listed_at_most_once();
  bumps_that_are_close_stay_separate();
  the_largest_window_keeps_up_with_the_car();
  bad_saved_points_are_refused_and_change_nothing();
  any_saved_point_is_taken_or_refused();
  a_saved_point_of_unknown_quality_is_refused();
  each_bad_rig_setting_gets_its_own_name();
  one_saved_drive_is_played_at_several_scales();
  a_live_drive_played_on_another_thread_is_the_same_as_a_saved_one();
  a_hundred_kilometers_are_played_without_drift();
  std::puts("The C++ tests passed.");
}
