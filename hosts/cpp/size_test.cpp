// Measures sites of a real size, whose quantities are known from geometry, and prints the times.
#include "checks.hpp"

#include <algorithm>
#include <chrono>
#include <cmath>
#include <ctime>
#include <random>

using namespace cutfill;

static Report timed(const char *title, const Ground &existing, const Design &design,
                    Settings settings = {}) {
  const auto start = std::chrono::steady_clock::now();
  const Report report = measure_with(existing, design, Units::meters, settings, size_t(1) << 30);
  const std::chrono::duration<double> took = std::chrono::steady_clock::now() - start;
  std::printf("%s: %zu and %zu triangles in %.1f s\n", title, existing.triangles.size(),
              design.triangles.size(), took.count());

  CHECK(adds_up(report));
  return report;
}

// Turns a site, and moves it to where a map projection would put it.
static void place_on_map(std::vector<Vertex> &vertices) {
  const double cosine = std::cos(0.4), sine = std::sin(0.4);
  for (Vertex &v : vertices) {
    v = {612345.678 + v.x * cosine - v.y * sine, 5432109.876 + v.x * sine + v.y * cosine, v.z};
  }
}

static double level(double, double) { return 0; }

// The hill is a paraboloid that stands 10 high and 400 in radius above the pad.
static void a_round_hill_is_leveled() {
  Ground hill = square(1000, 1000, [](double x, double y) { return 10 - (x * x + y * y) / 16000; });
  Design pad = as_design(square(900, 499, level), 10'000, 0);
  place_on_map(hill.vertices);
  place_on_map(pad.vertices);
  const Report report = timed("hill", hill, pad);

  // Flat triangles lie 1/48000 below this curve on average, which is 17 over the whole pad.
  const double circle = M_PI * 400 * 400, sag = 1.0 / 48000;
  const double cut = circle * (5 - sag), net = 810'000 * (10 - 135'000.0 / 16000 - sag);
  CHECK(std::abs(report.total.cut - cut) < 1 && std::abs(report.total.fill - (cut - net)) < 1);
  CHECK(report.total.measured_area == 810'000 && report.total.unmeasured_area == 0);
  CHECK(report.existing_only_area == 190'000);

  double length = 0;
  for (const Segment &s : report.boundaries) {
    if (s.left == cutfill_Work_cut) length += std::hypot(s.to.x - s.from.x, s.to.y - s.from.y);
  }

  CHECK(std::abs(length - 2 * M_PI * 400) < 0.1);
}

static void one_slope_is_meshed_twice() {
  const auto slope = [](double x, double y) { return 300 + x / 7 - y / 3; };
  Ground ground = square(1000, 500, slope);
  Design design = as_design(square(1000, 300, slope), 180'000, 0);
  place_on_map(ground.vertices);
  place_on_map(design.vertices);
  const Report report = timed("slope", ground, design);
  CHECK(report.total.cut == 0 && report.total.fill == 0 && report.boundaries.empty());
  CHECK(report.total.measured_area == 1'000'000 && report.total.unmeasured_area == 0);
  CHECK(report.existing_only_area == 0);
}

// Each of 180,000 zones has 2.5 of cut, so rounding them alone would favor the first half.
static void every_triangle_is_a_zone_in_a_phase() {
  const Ground pad = square(600, 300, [](double, double) { return -1.25; });
  const Design design = as_design(pad, 180'000, 0);
  for (int64_t zones_each : {2, 60'000}) {
    Settings settings;
    for (int64_t zone = 0; zone < 180'000; zone++) {
      settings.phases.push_back({zone, -zone / zones_each});
    }

    const Report report = timed("phases", square(1000, 1, level), design, settings);
    CHECK(int64_t(report.phases.size()) * zones_each == 180'000);
    for (const PhaseRow &row : report.phases) CHECK(row.quantities.cut == zones_each * 5 / 2);
  }
}

static void one_slope_is_rounded_to_hundredths() {
  const auto slope = [](double x, double y) { return 300 + x / 7 - y / 3; };
  Ground ground = square(1000, 500, slope);
  Design design = as_design(square(900, 300, slope), 10, 0);
  for (std::vector<Vertex> *vertices : {&ground.vertices, &design.vertices}) {
    place_on_map(*vertices);
    for (Vertex &v : *vertices) {
      for (double *length : {&v.x, &v.y, &v.z}) *length = std::round(*length * 100) / 100;
    }
  }

  // The specks of cut and fill still count.
  const Report report = timed("rounded", ground, design, {0.02, 0.02});
  CHECK(report.boundaries.empty() && report.total.cut > 0 && report.total.fill > 0);
}

// Long thin triangles are the worst case for the search, since their boxes all overlap.
static void a_pond_is_a_fan_of_slivers() {
  const uint32_t sides = 5000;
  Design pond{{{0, 0, -6}}, {}};
  for (uint32_t i = 0; i < sides; i++) {
    const double angle = 2 * M_PI * i / sides;
    pond.vertices.push_back({400 * std::cos(angle), 400 * std::sin(angle), 0});
    pond.triangles.push_back({0, i + 1, (i + 1) % sides + 1, i % 7, 0});
  }

  const Report report = timed("pond", square(1000, 300, level), pond);
  const double area = sides * 400.0 * 400 * std::sin(2 * M_PI / sides) / 2;
  CHECK(report.total.cut == std::llround(area * 6 / 3) && report.total.fill == 0);
  CHECK(report.total.measured_area == std::llround(area) && report.boundaries.empty());
}

// The fan's tip is barely in cut, and a vertex of the ground is just beside it. That leaves thousands
// of hairlines within one seam, beside the outline.
static void the_tip_of_a_fan_is_all_seams() {
  const uint32_t sides = 2500;
  const double spread = M_PI / 2;
  Design fan{{{0, 0, -0.004}}, {}};
  for (uint32_t i = 0; i <= sides; i++) {
    fan.vertices.push_back({-std::cos(spread * i / sides), std::sin(spread * i / sides), 1});
    if (i < sides) fan.triangles.push_back({0, i + 1, i + 2, 1, 0});
  }

  Ground ground = square(1000, 10, level);
  for (Vertex &v : ground.vertices) v = {v.x + 0.0005, v.y + 0.0005, v.z};
  double length = 0;
  for (const Segment &s : timed("tip", ground, fan).boundaries) {
    length += std::hypot(s.to.x - s.from.x, s.to.y - s.from.y);
  }

  // The surfaces cross along an arc, some of which is lost among the hairlines.
  CHECK(length > 0 && length < spread * 0.004 + 0.002);
}

// Every other sliver is missing, and the rest are in cut and fill by turns. Toward the tip, dozens
// of cracks lie within one wide seam.
static void a_fan_is_full_of_cracks() {
  const uint32_t slivers = 125;
  Design fan;
  for (uint32_t i = 0; i < slivers; i++) {
    const double from = M_PI / 2 * i / slivers, to = from + M_PI / 4 / slivers, z = i % 2 ? 1 : -1;
    fan.vertices.push_back({0, 0, z});
    fan.vertices.push_back({400 * std::cos(from), 400 * std::sin(from), z});
    fan.vertices.push_back({400 * std::cos(to), 400 * std::sin(to), z});
    fan.triangles.push_back({3 * i, 3 * i + 1, 3 * i + 2, 1, 0});
  }

  for (double width : {0.02, 0.1}) {
    const Report report = timed("cracks", square(1000, 1, level), fan, {width, 0});
    CHECK(!report.boundaries.empty() && report.boundaries.size() < 10'000);

    // Farther out than this, no crack is a seam.
    const double reach = width / std::sin(M_PI / 4 / slivers);
    for (const Segment &s : report.boundaries) CHECK(std::hypot(s.to.x, s.to.y) < reach + width);
  }
}

// Each of 10,000 tiles overlaps the next by 0.05, and one is missing. The line between cut and fill
// crosses ninety of those seams.
static void a_survey_is_made_of_overlapping_tiles() {
  Ground survey;
  for (int at = 0; at < 10'000; at++) {
    if (at == 2525) continue;
    const Ground tile = square(10.05, 1 + at % 3, level);
    const uint32_t first = survey.vertices.size();
    for (const Vertex &v : tile.vertices) {
      survey.vertices.push_back({v.x + at % 100 * 10 - 495, v.y + at / 100 * 10 - 495, v.z});
    }

    for (const Triangle &t : tile.triangles) {
      survey.triangles.push_back({first + t.a, first + t.b, first + t.c});
    }
  }

  Design pad = as_design(square(900, 100, [](double x, double) { return (x - 2) / 100; }), 1, 0);
  place_on_map(survey.vertices);
  place_on_map(pad.vertices);
  const Report report = timed("tiles", survey, pad, {0.1, 0});
  CHECK(report.total.unmeasured_area == 99 && report.total.measured_area == 810'000 - 99);

  double length = 0;
  for (const Segment &s : report.boundaries) {
    length += std::hypot(s.to.x - s.from.x, s.to.y - s.from.y);
  }

  CHECK(std::abs(length - 900) < 0.01);
}

// Balances with every zone free to move as far as it may. The times are the processor's, since other
// tests run beside this one.
static Balanced timed_balance(const char *title, const Ground &existing, const Design &design,
                              double fill_factor) {
  const Settings settings{0.002, 0, fill_factor};
  const std::clock_t start = std::clock();
  const Report report = measure_with(existing, design, Units::meters, settings);
  const std::clock_t measured = std::clock();

  std::vector<int64_t> zones;
  for (const ZoneRow &row : report.zones) zones.push_back(row.zone);
  const Balanced found = balance(existing, design, Units::meters, settings, zones, 100, 1 << 30);
  const double ratio = double(std::clock() - measured) / double(measured - start);
  std::printf("%s: %zu and %zu triangles balanced in %.1f times as long as measuring\n", title,
              existing.triangles.size(), design.triangles.size(), ratio);

  CHECK(ratio <= 5 && adds_up(found.report));
  return found;
}

static void a_pad_on_a_round_hill_is_balanced() {
  Ground hill = square(1000, 600, [](double x, double y) { return 10 - (x * x + y * y) / 16000; });
  Design pad = as_design(square(900, 375, [](double, double) { return -60.0; }), 10'000, 0);
  place_on_map(hill.vertices);
  place_on_map(pad.vertices);

  // This holds while the hill's foot is within the pad.
  const auto surplus = [](double raise) {
    const double sag = (1000.0 / 600) * (1000.0 / 600) / 48000, height = 70 - raise - sag;
    const double cut = M_PI * 8000 * height * height, net = 810'000 * (height - 135'000.0 / 16000);
    return cut - 1.5 * (cut - net);
  };

  const Balanced found = timed_balance("hill", hill, pad, 1.5);
  const double left = surplus(found.raise);
  CHECK(std::abs(left) < std::min(surplus(found.raise - 0.01), -surplus(found.raise + 0.01)));
  CHECK(std::abs(found.report.earth_haul.exported - found.report.earth_haul.imported - left) < 2);
}

// This is the slow kind of site. No piece is split as it's given, and most are once it's raised.
static void a_pad_under_rough_ground_is_balanced() {
  std::mt19937 random(1);
  const auto rough = [&](double, double) { return 50 + random() % 4000 / 100.0; };
  const Design pad = as_design(square(999, 500, level), 3, 0);
  const Balanced found = timed_balance("rough", square(1000, 500, rough), pad, 2);

  // Each hundredth is worth 10,000 to 20,000.
  CHECK(found.report.earth_haul.exported + found.report.earth_haul.imported <= 10'000);
}

int main() {
  a_round_hill_is_leveled();
  one_slope_is_meshed_twice();
  every_triangle_is_a_zone_in_a_phase();
  one_slope_is_rounded_to_hundredths();
  a_pond_is_a_fan_of_slivers();
  the_tip_of_a_fan_is_all_seams();
  a_fan_is_full_of_cracks();
  a_survey_is_made_of_overlapping_tiles();
  a_pad_on_a_round_hill_is_balanced();
  a_pad_under_rough_ground_is_balanced();
}
