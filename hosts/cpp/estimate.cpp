// A small estimator. It prices a level building pad and a sloping parking lot on a hillside,
// and then balances them at subgrade.
#include "cutfill.hpp"

#include <cinttypes>
#include <cmath>
#include <cstdio>

// Dollars for a cubic yard.
constexpr int64_t cut_price = 9, fill_price = 14, topsoil_price = 4;

// A survey on a 20-foot grid, 300 feet by 200.
static cutfill::Ground survey() {
  constexpr uint32_t columns = 16, rows = 11;
  cutfill::Ground ground;
  for (uint32_t row = 0; row < rows; row++) {
    for (uint32_t column = 0; column < columns; column++) {
      const double x = 20.0 * column, y = 20.0 * row;
      ground.vertices.push_back({x, y, 412 - 0.04 * x + 0.03 * y + 2 * std::sin(x / 45 + y / 70)});
      if (row == 0 || column == 0) continue;

      const uint32_t here = row * columns + column, below = here - columns;
      ground.triangles.push_back({below - 1, below, here});
      ground.triangles.push_back({below - 1, here, here - 1});
    }
  }

  return ground;
}

// A retaining wall parts the two zones, and the lot runs 15 feet past the end of the survey.
static cutfill::Design design() {
  return {
      {{35, 45, 411}, {165, 45, 411}, {165, 155, 411}, {35, 155, 411},
       {165, 45, 407}, {315, 45, 404}, {315, 155, 404}, {165, 155, 407}},
      // Each triangle has three vertices, a zone and a depth of topsoil.
      {{0, 1, 2, 1, 0.75}, {0, 2, 3, 1, 0.75}, {4, 5, 6, 2, 0.5}, {4, 6, 7, 2, 0.5}},
  };
}

static void print_row(const std::string &title, const cutfill::Quantities &q) {
  const int64_t price = q.cut * cut_price + q.fill * fill_price + q.topsoil * topsoil_price;
  std::printf("%-6s", title.c_str());
  for (int64_t figure : {q.cut, q.fill, q.topsoil, q.measured_area, q.unmeasured_area, price}) {
    std::printf("%12" PRId64, figure);
  }

  std::printf("\n");
}

static void print_earthwork(const char *title, const cutfill::Report &report) {
  const cutfill::Haul &haul = report.earth_haul;
  std::printf("%-16s", title);
  for (int64_t figure : {report.total.cut, report.total.fill, report.total.fill_needed,
                         haul.imported, haul.exported}) {
    std::printf("%12" PRId64, figure);
  }

  std::printf("\n");
}

// Allows for a foot of paving and for fill that shrinks, and lets both zones move up to 2 feet.
static void print_balancing(const cutfill::Report &as_drawn) {
  cutfill::Design paved = design();
  for (cutfill::DesignTriangle &triangle : paved.triangles) triangle.paving_depth = 1;
  cutfill::Settings settings;
  settings.fill_factor = 1.15;

  const auto feet = cutfill::Units::feet;
  const cutfill::Balanced balanced = cutfill::balance(survey(), paved, feet, settings, {1, 2}, 2);

  std::printf("\n                         cut        fill fill needed      import      export\n");
  print_earthwork("as drawn", as_drawn);
  print_earthwork("at subgrade", cutfill::measure_with(survey(), paved, feet, settings));
  print_earthwork("balanced", balanced.report);
  std::printf("Raise both zones by %.2f feet\n", balanced.raise);
}

int main() try {
  const cutfill::Report report = cutfill::measure(survey(), design(), cutfill::Units::feet);

  std::printf("zone           cut        fill     topsoil    measured  unmeasured       price\n");
  for (const cutfill::ZoneRow &row : report.zones) {
    print_row(std::to_string(row.zone), row.quantities);
  }

  print_row("site", report.total);

  double length = 0;
  for (const cutfill::Segment &s : report.boundaries) {
    length += std::hypot(s.to.x - s.from.x, s.to.y - s.from.y);
  }

  std::printf("Surveyed outside the design: %" PRId64 " square feet\n", report.existing_only_area);
  std::printf("Boundary: %.0f feet, in %zu segments\n", length, report.boundaries.size());
  print_balancing(report);
} catch (const cutfill::Refusal &error) {
  std::fprintf(stderr, "can't measure the site: %s\n", error.what());
  return 1;
}
