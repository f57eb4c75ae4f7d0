// Tests a Profiler's points, figures and refusals.
#include <algorithm>
#include <atomic>
#include <thread>
#include <tuple>

#include "testing.hpp"

static void collect(Profiler &profiler, std::vector<Point> &points) {
  while (Section section = profiler.next_section()) {
    for (Point point : items(section->points)) points.push_back(point);
  }
}

static bool is_same(const Point &a, const Point &b) {
  return a.index == b.index && a.quality == b.quality &&
         (!a.height_m.is_some || a.height_m.value == b.height_m.value);
}

static void the_road_comes_back_without_the_bounce() {
  Car car([](double t) { return 20 + 6 * wave(t / 17); }, wavy_road);
  Profiler profiler(default_settings(Car::pulse_length_m));
  std::vector<Point> points;
  for (int tick = 0; tick < 300; tick++) {
    push(profiler, car.drive(100'000));
    collect(profiler, points);
  }

  EXPECT(points.size() == 16'000);
  for (size_t i = 3200; i < points.size(); i++) {
    EXPECT(points[i].quality == roadprofile_Quality_measured && points[i].height_m.is_some);
    EXPECT(std::abs(points[i].height_m.value - wavy_road(points[i].position_m)) < 0.0005);
  }
}

static void mistakes_are_named_and_change_nothing() {
  Settings settings = default_settings(0.025);
  settings.spacing_m = 25;
  EXPECT(message_of<BadSetting>([&] { Profiler{settings}; }) == "spacing_m is out of range");

  Profiler profiler(default_settings(0.025));
  std::vector<Reading> millimeters = {{0, 0.35}, {62, 350}};
  std::vector<int64_t> repeated = {5, 6, 6}, negative = {-1};
  EXPECT(message_of<Refused>([&] { profiler.push_laser(millimeters); }) ==
         "reading 1 has an impossible value");
  EXPECT(message_of<Refused>([&] { profiler.push_pulses(repeated, 9); }) ==
         "reading 2 is out of order");
  EXPECT(message_of<Refused>([&] { profiler.push_pulses(negative, 9); }) ==
         "reading 0 has an impossible time");

  profiler.push_laser({});
  profiler.push_pulses(std::span(repeated).first(2), INT64_MAX);
  profiler.finish();
  EXPECT(message_of<Refused>([&] { profiler.push_laser({}); }) == "the drive has been finished");
  EXPECT(profiler.next_section()->points.size == 1 && !profiler.next_section());
  EXPECT(profiler.points_driven() == 1 && profiler.points_delivered() == 1);
}

static void each_bad_setting_gets_its_own_name() {
  std::pair<double Settings::*, std::string> fields[] = {
      {&Settings::pulse_length_m, "pulse_length_m"},
      {&Settings::spacing_m, "spacing_m"},
      {&Settings::section_length_m, "section_length_m"},
      {&Settings::min_speed_m_s, "min_speed_m_s"},
      {&Settings::max_bridge_m, "max_bridge_m"},
      {&Settings::max_acceleration_gap_s, "max_acceleration_gap_s"},
      {&Settings::cutoff_wavelength_m, "cutoff_wavelength_m"},
      {&Settings::min_run_m, "min_run_m"},
      {&Settings::bump_height_m, "bump_height_m"},
      {&Settings::bump_length_m, "bump_length_m"},
  };
  for (auto [field, name] : fields) {
    Settings settings = default_settings(0.025);
    settings.*field = -1;
    EXPECT(message_of<BadSetting>([&] { Profiler{settings}; }) == name + " is out of range");
  }
}

static void a_thread_for_each_instrument_gives_the_same_profile() {
  Car car(stop_and_go, wavy_road);
  std::vector<Batch> batches;
  for (int tick = 0; tick < 6000; tick++) batches.push_back(car.drive(5000));

  Profiler alone(default_settings(Car::pulse_length_m)), shared(default_settings(Car::pulse_length_m));
  std::vector<Point> expected, points;
  for (auto &batch : batches) push(alone, batch);
  alone.finish();
  collect(alone, expected);

  std::atomic<int> done = 0;
  auto instrument = [&](auto push_one) {
    return std::jthread([&, push_one] {
      for (auto &batch : batches) push_one(batch);
      done++;
    });
  };
  auto laser = instrument([&](Batch &batch) { shared.push_laser(batch.laser); });
  auto accelerometer = instrument([&](Batch &batch) { shared.push_acceleration(batch.acceleration); });
  auto wheel = instrument([&](Batch &batch) { shared.push_pulses(batch.pulses, batch.through_us); });
  while (done < 3) collect(shared, points);
  shared.finish();
  collect(shared, points);

  EXPECT(expected.size() > 16'000);
  EXPECT(std::ranges::equal(points, expected, is_same));
}

static void a_long_drive_stays_accurate_and_keeps_up() {
  // It's half an hour, with a stop of ten minutes in the middle.
  Car car([](double t) { return t > 600 && t < 1200 ? 0.0 : 25.0; }, wavy_road);
  Profiler profiler(default_settings(Car::pulse_length_m));
  int64_t next_index = 0, invalid_points = 0;
  for (int second = 0; second < 1800; second++) {
    push(profiler, car.drive(1'000'000));
    while (Section section = profiler.next_section()) {
      for (Point point : items(section->points)) {
        EXPECT(point.index == next_index++);
        invalid_points += !point.height_m.is_some;
        if (point.position_m < 80 || std::abs(point.position_m - 15'000) < 80) continue;
        double error_m = std::abs(point.height_m.value - wavy_road(point.position_m));
        EXPECT(point.height_m.is_some && error_m < 0.0005);
      }
    }

    // The profile waits for a section, the drift filter's window and the road around a point. A
    // bump that ran past a section's end would hold it up for longer, but this road has none.
    EXPECT((profiler.points_driven() - next_index) * 0.025 < 100 + 162 + 4 + 2);
  }

  EXPECT(next_index == 1'192'000 && invalid_points >= 1 && invalid_points <= 2);
}

static double rougher_road(double x) { return 0.004 * wave(x / 7) + 0.002 * wave(x / 2.3); }

static std::vector<Point> points_of_rougher_road() {
  return points_of(rebuild(Car(cruising, rougher_road), 30, default_settings(Car::pulse_length_m)));
}

static void gravity_may_be_left_out() {
  Car car(cruising, rougher_road);
  Batch batch = car.drive(30'000'000);
  for (Reading &reading : batch.acceleration) reading.value -= 9.83;

  Profiler profiler(default_settings(Car::pulse_length_m));
  std::vector<Point> points;
  push(profiler, batch);
  profiler.finish();
  collect(profiler, points);

  EXPECT(points.size() == 23'999);
  EXPECT(std::ranges::equal(points, points_of_rougher_road(), [](const Point &a, const Point &b) {
    return a.quality == b.quality &&
           (!a.height_m.is_some || std::abs(a.height_m.value - b.height_m.value) < 0.000001);
  }));
}

static void finishing_again_changes_nothing() {
  Profiler profiler(default_settings(Car::pulse_length_m));
  push(profiler, Car(cruising, rougher_road).drive(30'000'000));
  profiler.finish();

  std::vector<Section> sections;
  while (Section section = profiler.next_section()) {
    sections.push_back(std::move(section));
    profiler.finish();
  }

  std::vector<Point> points = points_of(sections);
  EXPECT(sections.size() == 6 && points.size() == 23'999);
  EXPECT(std::ranges::equal(points, points_of_rougher_road(), is_same));
}

static void a_long_bridge_counts_as_valid_and_lowers_the_iri() {
  Settings settings = default_settings(Car::pulse_length_m);
  settings.max_bridge_m = 100;
  Road flooded = [](double x) { return 325 < x && x < 375 ? NAN : rougher_road(x); };
  for (auto [road, bridged, iri] : {std::tuple(Road(rougher_road), 0, 5.99), {flooded, 2000, 3.01}}) {
    Section section = std::move(rebuild(Car(cruising, road), 30, settings).at(3));
    roadprofile_Roughness roughness = section->roughness;
    EXPECT(section->start_m == 300 && section->end_m == 400 && roughness.valid_points == 4000);
    EXPECT(std::ranges::count(items(section->points), roadprofile_Quality_bridged, &Point::quality) == bridged);
    EXPECT(roughness.iri_m_km.is_some && std::abs(roughness.iri_m_km.value - iri) <= 0.01);
  }
}

int main() {
  the_road_comes_back_without_the_bounce();
  mistakes_are_named_and_change_nothing();
  each_bad_setting_gets_its_own_name();
  a_thread_for_each_instrument_gives_the_same_profile();
  a_long_drive_stays_accurate_and_keeps_up();
  gravity_may_be_left_out();
  finishing_again_changes_nothing();
  a_long_bridge_counts_as_valid_and_lowers_the_iri();
}
