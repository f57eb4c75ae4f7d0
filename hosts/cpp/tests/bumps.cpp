// Tests the list of bumps, mostly by laying the same road at many places.
#include <algorithm>
#include <ctime>
#include <future>
#include <tuple>

#include "testing.hpp"

using Bumps = std::vector<roadprofile_Bump>;

static Settings bump_settings(double spacing_m = 0.025, double bump_length_m = 4, double cutoff_m = 90) {
  Settings settings = default_settings(Car::pulse_length_m);
  settings.spacing_m = spacing_m;
  settings.bump_length_m = bump_length_m;
  settings.cutoff_wavelength_m = cutoff_m;
  return settings;
}

// Returns a whole drive's entries. Its road and their peaks are both measured from `place_m`.
static Bumps bumps_at(double place_m, Road road, Settings settings = bump_settings()) {
  Car car(cruising, [&](double x) { return road(x - place_m); });
  Bumps bumps;
  for (const Section &section : rebuild(car, 30, settings)) {
    for (roadprofile_Bump bump : items(section->bumps)) {
      bump.peak_m -= place_m;
      bumps.push_back(bump);
    }
  }
  return bumps;
}

static std::vector<Bumps> at_every_place(Road road, Settings settings = bump_settings()) {
  std::vector<std::future<Bumps>> drives;
  for (int n = 0; n < 40; n++) {
    drives.push_back(std::async(std::launch::async, bumps_at, 300 + 0.0253 * n, road, settings));
  }

  std::vector<Bumps> lists;
  for (auto &drive : drives) lists.push_back(drive.get());
  return lists;
}

static bool is_one(const Bumps &bumps, double low_mm, double high_mm) {
  return bumps.size() == 1 && low_mm <= bumps[0].height_m * 1000 && bumps[0].height_m * 1000 <= high_mm;
}

static double step(double x) { return x > 0 ? 0.1 : 0; }

// It's a pothole if its height is negative.
struct Patch {
  double start_m, end_m, height_mm;
};
using Patches = std::vector<Patch>;

static Road patched(Patches patches) {
  return [=](double x) {
    auto found = std::ranges::find_if(patches, [&](Patch p) { return p.start_m < x && x < p.end_m; });
    return found == patches.end() ? 0 : found->height_mm / 1000;
  };
}

static void a_sharp_change_of_grade_is_listed_once() {
  for (auto [grade, low_mm, high_mm] : {std::tuple(0.04, 70, 82), {-0.04, -82, -70}, {0.1, 180, 205}}) {
    for (Bumps bumps : at_every_place([grade](double x) { return -grade * std::min(90.0, std::abs(x)); })) {
      // The road levels out 90 m to each side, and those are changes of grade too.
      std::erase_if(bumps, [](roadprofile_Bump bump) { return std::abs(bump.peak_m) > 30; });
      EXPECT(is_one(bumps, low_mm, high_mm) && std::abs(bumps[0].peak_m) <= 0.2);
    }
  }
}

static void each_hump_in_a_row_is_listed_once() {
  auto hump = [](double x) { return 0.075 * std::max(0.0, 1 - std::abs(x - 1.5) / 1.5); };
  auto row = [&](double x) { return hump(x) + hump(x - 3.3) + hump(x - 6.6) + hump(x - 9.9); };
  std::vector<double> heights_m[4];
  for (Bumps bumps : at_every_place(row)) {
    int humps = 0, dips = 0;
    for (roadprofile_Bump bump : bumps) {
      if (bump.height_m < 0) {
        EXPECT(++dips == 1);
      } else {
        EXPECT(humps < 4 && std::abs(bump.peak_m - (1.5 + 3.3 * humps)) <= 0.2);
        heights_m[humps++].push_back(bump.height_m);
        dips = 0;
      }
    }
    EXPECT(humps == 4);
  }

  for (auto &heights : heights_m) EXPECT(std::ranges::max(heights) - std::ranges::min(heights) <= 0.005);
  for (Bumps bumps : at_every_place(hump)) EXPECT(is_one(bumps, 73, 76));
}

static void a_step_is_no_bump_at_a_wide_spacing() {
  for (auto [spacing_m, length_m] : {std::pair(0.25, 0.5), {0.5, 1}, {0.5, 0.5}}) {
    for (Bumps bumps : at_every_place(step, bump_settings(spacing_m, length_m))) EXPECT(bumps.empty());
  }

  // A pothole that's shared by two points is half as deep in each.
  Road pothole = patched({{0, 0.5, -50}});
  for (Bumps bumps : at_every_place(pothole, bump_settings(0.5, 0.5))) EXPECT(is_one(bumps, -51, -24));
}

static void the_bump_length_is_at_most_half_the_cutoff() {
  auto refusal = [](double cutoff_m, double length_m) {
    return message_of<BadSetting>([&] { Profiler{bump_settings(0.025, length_m, cutoff_m)}; });
  };
  for (auto [cutoff_m, length_m] : {std::pair(30.0, 20.0), {30, 15.001}, {10, 10}}) {
    EXPECT(refusal(cutoff_m, length_m) == "bump_length_m is out of range");
  }
  EXPECT(refusal(5, 4) == "cutoff_wavelength_m is out of range");

  for (auto [cutoff_m, length_m] : {std::pair(30, 15), {10, 5}, {90, 20}}) {
    for (Bumps bumps : at_every_place(step, bump_settings(0.025, length_m, cutoff_m))) EXPECT(bumps.empty());
  }
}

static void a_patch_of_the_full_length_is_listed_at_its_height() {
  for (double height_mm : {25, -25}) {
    Road road = patched({{0, 4, height_mm}});
    for (Bumps bumps : at_every_place(road)) EXPECT(is_one(bumps, height_mm - 1, height_mm + 1));
    for (double place_m : {300.0125, 300.00625}) {
      EXPECT(is_one(bumps_at(place_m, road), height_mm - 1, height_mm + 1));
    }
  }

  for (Bumps bumps : at_every_place(patched({{0, 3.9, 25}}), bump_settings(0.3))) EXPECT(is_one(bumps, 24, 26));
}

// Says that each patch has one entry, whose height is off by `low_mm` to `high_mm`. The only others
// allowed are one of the opposite kind between each two.
static bool lists_each_once(const Bumps &bumps, const Patches &patches, double low_mm, double high_mm) {
  auto peaks_in = [&](size_t at, double start_m, double end_m) {
    return at < bumps.size() && start_m < bumps[at].peak_m && bumps[at].peak_m < end_m;
  };

  size_t at = 0;
  for (size_t n = 0; n < patches.size(); n++) {
    auto [start_m, end_m, height_mm] = patches[n];
    if (n > 0 && peaks_in(at, patches[n - 1].end_m, start_m) && bumps[at].height_m * height_mm < 0) at++;
    if (!peaks_in(at, start_m, end_m)) return false;
    double off_mm = bumps[at++].height_m * 1000 - height_mm;
    if (off_mm < low_mm || off_mm > high_mm) return false;
  }
  return at == bumps.size();
}

static Patches two_patches(double height_mm) { return {{0, 3.4, height_mm}, {6.6, 10.4, height_mm}}; }

static void two_patches_are_each_listed_once() {
  for (double spacing_m : {0.025, 0.005, 0.01, 0.05}) {
    for (Patches patches : {two_patches(50), two_patches(-50)}) {
      for (Bumps bumps : at_every_place(patched(patches), bump_settings(spacing_m))) {
        EXPECT(lists_each_once(bumps, patches, -2, 2));
      }
    }
  }

  Bumps finest = bumps_at(300, patched(two_patches(50)), bump_settings(0.001));
  EXPECT(lists_each_once(finest, two_patches(50), -2, 2));
}

static void two_patches_on_a_wavy_road_are_each_listed_once() {
  auto road = [flat = patched(two_patches(50))](double x) {
    return flat(x) + 0.008 * wave(x / 31) + 0.002 * wave(x / 7) + 0.0004 * wave(x / 1.3);
  };
  for (Bumps bumps : at_every_place(road)) EXPECT(lists_each_once(bumps, two_patches(50), 0, 6));
}

static void three_patches_are_each_listed_once() {
  Patches patches = {{0, 2.1, 60}, {5.25, 8.55, 50}, {9.75, 10.45, 30}};
  for (Bumps bumps : at_every_place(patched(patches))) EXPECT(lists_each_once(bumps, patches, -2, 2));
}

static void the_road_between_a_step_and_a_pothole_is_listed_at_most_once() {
  for (Bumps bumps : at_every_place([](double x) { return x <= 0 ? 0 : x > 2 && x < 2.8 ? 0.01 : 0.05; })) {
    if (bumps.size() == 2) {
      EXPECT(bumps[0].height_m > 0 && 0 < bumps[0].peak_m && bumps[0].peak_m < 2);
      bumps.erase(bumps.begin());
    }
    EXPECT(is_one(bumps, -42, -38));
  }
}

static void bumps_that_are_close_stay_separate() {
  for (double length_m : {0.1, 1.0}) {
    Patches patches = {{0, length_m, 30}, {length_m + 0.1, 2 * length_m + 0.1, 30}};
    for (Bumps bumps : at_every_place(patched(patches))) {
      EXPECT(bumps.size() == 2 && lists_each_once(bumps, patches, -1, 1));
    }
  }
}

static void the_largest_window_keeps_up_with_the_car() {
  std::clock_t start = std::clock();
  std::vector<Point> points = points_of(rebuild(Car(cruising, wavy_road), 15, bump_settings(0.001, 20)));
  EXPECT(points.size() > 299'900 && std::clock() - start < 15 * CLOCKS_PER_SEC);
}

static void a_patch_is_taken_for_the_road_where_the_road_is_mostly_patches() {
  Patches listed = {{0, 3, 50}, {3, 4, -50}, {7, 8, -50}, {8, 11, 50}};
  for (Bumps bumps : at_every_place(patched({{0, 3, 50}, {4, 7, 50}, {8, 11, 50}}))) {
    EXPECT(bumps.size() == 4 && lists_each_once(bumps, listed, -1, 1));
  }
}

static void a_speed_table_comes_out_low_unless_the_bump_length_covers_it() {
  auto table = [](double x) { return 0.075 * std::clamp(std::min(x, 6.7 - x) / 1.85, 0.0, 1.0); };
  for (Bumps bumps : at_every_place(table)) EXPECT(is_one(bumps, 22, 24));
  for (Bumps bumps : at_every_place(table, bump_settings(0.025, 7))) EXPECT(is_one(bumps, 74, 76));
}

static void a_pothole_is_missed_if_the_laser_is_blind_in_its_middle() {
  Road pothole = patched({{0, 1.2, -80}});
  auto flooded = [&](double x) { return std::abs(x - 0.6) < 0.35 / 2 ? NAN : pothole(x); };
  for (Bumps bumps : at_every_place(pothole)) EXPECT(is_one(bumps, -81, -79));
  for (Bumps bumps : at_every_place(flooded)) EXPECT(bumps.empty());
}

int main() {
  a_sharp_change_of_grade_is_listed_once();
  each_hump_in_a_row_is_listed_once();
  a_step_is_no_bump_at_a_wide_spacing();
  the_bump_length_is_at_most_half_the_cutoff();
  a_patch_of_the_full_length_is_listed_at_its_height();
  two_patches_are_each_listed_once();
  two_patches_on_a_wavy_road_are_each_listed_once();
  three_patches_are_each_listed_once();
  the_road_between_a_step_and_a_pothole_is_listed_at_most_once();
  bumps_that_are_close_stay_separate();
  the_largest_window_keeps_up_with_the_car();
  a_patch_is_taken_for_the_road_where_the_road_is_mostly_patches();
  a_speed_table_comes_out_low_unless_the_bump_length_covers_it();
  a_pothole_is_missed_if_the_laser_is_blind_in_its_middle();
}
