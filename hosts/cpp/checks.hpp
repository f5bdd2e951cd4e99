// Helpers for the C++ tests.
#pragma once

#include "cutfill.hpp"

#include <cstdio>
#include <cstdlib>

#define CHECK(condition) check(condition, #condition, __FILE__, __LINE__)

inline void check(bool holds, const char *condition, const char *file, int line) {
  if (holds) return;
  std::fprintf(stderr, "%s:%d: failed: %s\n", file, line, condition);
  std::exit(1);
}

// A square that's centered on the origin, divided into `cells` by `cells` pairs of triangles.
template <class Height> cutfill::Ground square(double width, uint32_t cells, Height height) {
  cutfill::Ground ground;
  for (uint32_t row = 0; row <= cells; row++) {
    for (uint32_t column = 0; column <= cells; column++) {
      const double x = width * column / cells - width / 2, y = width * row / cells - width / 2;
      ground.vertices.push_back({x, y, height(x, y)});
      if (row == cells || column == cells) continue;

      const uint32_t south = row * (cells + 1) + column, north = south + cells + 1;
      ground.triangles.push_back({south, south + 1, north + 1});
      ground.triangles.push_back({south, north + 1, north});
    }
  }

  return ground;
}

// Deals the triangles out to the zones in turn.
inline cutfill::Design as_design(const cutfill::Ground &ground, size_t zones, double topsoil) {
  cutfill::Design design{ground.vertices, {}};
  for (const cutfill::Triangle &t : ground.triangles) {
    design.triangles.push_back({t.a, t.b, t.c, int64_t(design.triangles.size() % zones), topsoil});
  }

  return design;
}

inline bool adds_up(const cutfill::Report &report) {
  using cutfill::Quantities;
  for (auto column : {&Quantities::cut, &Quantities::fill, &Quantities::topsoil,
                      &Quantities::measured_area, &Quantities::unmeasured_area,
                      &Quantities::paving, &Quantities::respread, &Quantities::fill_needed}) {
    int64_t sum = 0;
    for (const cutfill::ZoneRow &row : report.zones) sum += row.quantities.*column;
    if (sum != report.total.*column) return false;

    int64_t by_phase = 0;
    for (const cutfill::PhaseRow &row : report.phases) by_phase += row.quantities.*column;
    if (!report.phases.empty() && by_phase != sum) return false;
  }

  return true;
}
