// Tests what crosses between C++ and the library.
#include "checks.hpp"

#include <cmath>
#include <thread>

using namespace cutfill;

// With half a unit of topsoil off, this slope crosses the pad along x = 0.
static const Ground slope = square(100, 7, [](double x, double) { return 50.5 + x / 10; });
static const Design pad = as_design(square(60, 5, [](double, double) { return 50.0; }), 3, 0.5);

static void a_pad_on_a_slope_is_measured() {
  const Report report = measure(slope, pad, Units::meters);
  CHECK(report.total.cut == 2700 && report.total.fill == 2700 && report.total.topsoil == 1800);
  CHECK(report.total.measured_area == 3600 && report.total.unmeasured_area == 0);
  CHECK(report.existing_only_area == 6400);
  CHECK(report.zones.size() == 3 && report.zones[2].zone == 2 && adds_up(report));

  // The cut is to the east, so it's on the left of a line that runs south.
  double length = 0;
  for (const Segment &segment : report.boundaries) {
    CHECK(segment.left == cutfill_Work_cut && segment.right == cutfill_Work_fill);
    CHECK(std::abs(segment.from.x) < 1e-4 && std::abs(segment.to.x) < 1e-4);
    length += segment.from.y - segment.to.y;
  }

  CHECK(std::abs(length - 60) < 1e-4);
}

static void the_settings_reach_the_library() {
  const Report report = measure_with(slope, pad, Units::meters, {0.02, 0.1});
  CHECK(report.total.cut == 2700 && report.total.fill == 2700 && !report.boundaries.empty());
  CHECK(report.total.fill_needed == 2700);
  CHECK(measure_with(slope, pad, Units::meters, {0.02, 0.1, 1.2}).total.fill_needed == 3240);
  for (const Segment &segment : report.boundaries) {
    CHECK(std::abs(segment.from.x - (segment.left == cutfill_Work_cut ? 1 : -1)) < 1e-4);
  }
}

static void the_depths_reach_the_library() {
  Design paved = pad;
  for (DesignTriangle &t : paved.triangles) t = {t.a, t.b, t.c, t.zone, 0.5, 0.75, 0.25};
  const Report report = measure(slope, paved, Units::meters);
  CHECK(report.total.cut == 4800 && report.total.fill == 1200 && adds_up(report));
  CHECK(report.total.paving == 2700 && report.total.respread == 900);
  CHECK(report.earth_haul.exported == 3600 && report.earth_haul.imported == 0);
  CHECK(report.topsoil_haul.exported == 900 && report.topsoil_haul.imported == 0);
}

// Lowering the pad by d leaves 300 * (3 + d)^2 of cut and 300 * (3 - d)^2 of fill.
static void a_pad_is_balanced() {
  const Balanced found = balance(slope, pad, Units::meters, {0.002, 0, 1.44}, {0, 1, 2}, 2);
  CHECK(found.raise == -0.27 && adds_up(found.report) && !found.report.boundaries.empty());
  CHECK(found.report.total.cut == 3208 && found.report.total.fill_needed == 3220);
  CHECK(found.report.earth_haul.imported == 12 && found.report.topsoil_haul.exported == 1800);
  CHECK(balance(slope, pad, Units::meters, {0.002, 0, 1.44}, {}, 2).raise == 0);
}

static Settings in_phases(std::vector<ZonePhase> phases) { return {0.002, 0, 1.44, phases}; }

static void phases_reach_the_library_and_come_back() {
  CHECK(measure(slope, pad, Units::meters).phases.empty());

  const Settings settings = in_phases({{2, INT64_MIN}, {0, INT64_MIN}});
  const Balanced found = balance(slope, pad, Units::meters, settings, {0, 1, 2}, 2);
  CHECK(found.raise == -0.27);
  for (const Report &report : {measure_with(slope, pad, Units::meters, settings), found.report}) {
    CHECK(report.phases.size() == 2 && adds_up(report));
    CHECK(report.phases[0].phase == INT64_MIN && report.phases[1].phase == 0);
    CHECK(report.phases[0].quantities.measured_area == 33 * 72);
    CHECK(report.phases[1].quantities.cut == report.zones[1].quantities.cut);
  }
}

static void feet_give_cubic_yards() {
  const Report report = measure(slope, pad, Units::feet);
  CHECK(report.total.cut == 100 && report.total.topsoil == 67);
  CHECK(report.total.measured_area == 3600);
}

static void empty_meshes_are_measured() {
  const Report report = measure({}, {}, Units::meters);
  CHECK(report.zones.empty() && report.boundaries.empty() && report.total.cut == 0);
  CHECK(measure({}, pad, Units::meters).total.unmeasured_area == 3600);
}

template <class Error, class Call> static std::string thrown_by(Call call) {
  try {
    call();
  } catch (const Error &error) {
    return error.what();
  }

  return "";
}

template <class Damage> static std::string refusal(Damage damage) {
  Ground existing = slope;
  Design design = pad;
  damage(existing, design);
  return thrown_by<BadMesh>([&] { measure(existing, design, Units::meters); });
}

static void a_bad_mesh_is_refused_with_its_place() {
  CHECK(refusal([](Ground &g, Design &) { g.vertices[5].z = NAN; }) ==
        "existing vertex 5 is out of range or not a number");
  CHECK(refusal([](Ground &, Design &d) { d.triangles[7].b = UINT32_MAX; }) ==
        "design triangle 7 names a vertex that doesn't exist");
  CHECK(refusal([](Ground &, Design &d) { d.triangles[9].topsoil_depth = -1; }) ==
        "design triangle 9 has a topsoil depth that's out of range or not a number");
  CHECK(refusal([](Ground &, Design &d) { d.triangles[9].paving_depth = 100'001; }) ==
        "design triangle 9 has a paving depth that's out of range or not a number");
  CHECK(refusal([](Ground &, Design &d) { d.triangles[9].respread_depth = NAN; }) ==
        "design triangle 9 has a respread depth that's out of range or not a number");
  CHECK(refusal([](Ground &g, Design &) { g.triangles.push_back(g.triangles[3]); }) ==
        "existing triangles 3 and 98 overlap");
  CHECK(refusal([](Ground &, Design &d) {
          for (Vertex &v : d.vertices) v = {v.x * 1e6, v.y * 1e6, v.z};
        }) == "the design covers over 10000000000000 square units");
}

static std::string refusal_of(Settings settings) {
  return thrown_by<BadSetting>([&] { measure_with(slope, pad, Units::meters, settings); });
}

static void a_bad_setting_is_refused_by_name() {
  CHECK(Settings{}.seam_width == 0.002 && Settings{}.grade_tolerance == 0);
  CHECK(refusal_of({0.002, 1}) == "" && refusal_of({0.1, 0}) == "");
  for (double width : {0.0019, 0.11, double(NAN)}) {
    CHECK(refusal_of({width, 0}) == "the seam width is out of range or not a number");
  }

  for (double tolerance : {-0.01, 1.01, double(NAN)}) {
    CHECK(refusal_of({0.002, tolerance}) == "the grade tolerance is out of range or not a number");
  }

  CHECK(refusal_of({0.002, 0, 0.5}) == "" && refusal_of({0.002, 0, 2}) == "");
  for (double factor : {0.49, 2.01, double(NAN)}) {
    CHECK(refusal_of({0.002, 0, factor}) == "the fill factor is out of range or not a number");
  }
}

static std::string refusal_to_move(std::vector<int64_t> zones, double limit) {
  return thrown_by<BadSetting>([&] { balance(slope, pad, Units::meters, {}, zones, limit); });
}

static void a_bad_limit_or_zone_is_refused_by_name() {
  CHECK(refusal_to_move({1}, 0) == "" && refusal_to_move({1, 1}, 100) == "");
  CHECK(refusal_to_move({1, 9}, 2) == "no design triangle has zone 9");
  for (double limit : {-0.01, 100.01, double(NAN)}) {
    CHECK(refusal_to_move({1}, limit) == "the limit is out of range or not a number");
  }

  CHECK(thrown_by<BadMesh>([] { balance({{}, {{0, 1, 2}}}, pad, Units::meters, {}, {1}, 2); }) ==
        "existing triangle 0 names a vertex that doesn't exist");
}

static void a_bad_phase_is_refused_by_its_zone() {
  const auto refuses = [](Settings settings, const char *message) {
    const auto balancing = [&] { balance(slope, pad, Units::meters, settings, {1}, 2); };
    return refusal_of(settings) == message && thrown_by<BadSetting>(balancing) == message;
  };

  CHECK(refuses(in_phases({{2, 1}, {2, 3}}), "zone 2 is listed in two phases"));
  CHECK(refuses(in_phases({{9, 1}}), "no design triangle has zone 9"));
}

static void the_caller_survives_a_call_that_stops() {
  CHECK(thrown_by<std::bad_alloc>([] { measure(slope, pad, Units::meters, 4096); }) != "");
  CHECK(thrown_by<std::runtime_error>([] { measure(slope, pad, Units(9)); }) != "");
  CHECK(thrown_by<std::bad_alloc>([] { balance(slope, pad, Units::feet, {}, {1}, 2, 4096); }) !=
        "");
  a_pad_on_a_slope_is_measured();
  a_pad_is_balanced();
  phases_reach_the_library_and_come_back();
}

static void threads_measure_at_once() {
  std::vector<std::thread> threads;
  for (int i = 0; i < 4; i++) {
    threads.emplace_back([] {
      for (int round = 0; round < 50; round++) the_caller_survives_a_call_that_stops();
    });
  }

  for (std::thread &thread : threads) thread.join();
}

int main() {
  a_pad_on_a_slope_is_measured();
  the_settings_reach_the_library();
  the_depths_reach_the_library();
  a_pad_is_balanced();
  phases_reach_the_library_and_come_back();
  feet_give_cubic_yards();
  empty_meshes_are_measured();
  a_bad_mesh_is_refused_with_its_place();
  a_bad_setting_is_refused_by_name();
  a_bad_limit_or_zone_is_refused_by_name();
  a_bad_phase_is_refused_by_its_zone();
  the_caller_survives_a_call_that_stops();
  threads_measure_at_once();
}
