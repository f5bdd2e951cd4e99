// The library's C++17 interface: vectors in, vectors out, and exceptions for what goes wrong.
// The generated cutfill.h describes each struct's fields.
#pragma once

// Otherwise the generated structs are hidden, and GCC warns about every class that holds one.
#ifndef STET_HIDES_NOTHING
#define STET_HIDES_NOTHING
#endif
#include "cutfill.h"

#include <new>
#include <stdexcept>
#include <string>
#include <vector>

namespace cutfill {

using Vertex = cutfill_Vertex;
using Triangle = cutfill_Triangle;
using Quantities = cutfill_Quantities;
using ZoneRow = cutfill_ZoneRow;
using ZonePhase = cutfill_ZonePhase;
using PhaseRow = cutfill_PhaseRow;
using Segment = cutfill_Segment;
using Haul = cutfill_Haul;

// Meshes in meters give cubic and square meters. Meshes in feet give cubic yards and square feet.
enum class Units : cutfill_Units { meters = cutfill_Units_meters, feet = cutfill_Units_feet };

struct Ground {
  std::vector<Vertex> vertices;
  std::vector<Triangle> triangles;
};

// It isn't the generated struct, since that has no defaults and a caller may leave out two depths.
struct DesignTriangle {
  uint32_t a, b, c;
  int64_t zone;
  double topsoil_depth;
  double paving_depth = 0;
  double respread_depth = 0;

  operator cutfill_DesignTriangle() const {
    return {a, b, c, zone, topsoil_depth, paving_depth, respread_depth};
  }
};

struct Design {
  std::vector<Vertex> vertices;
  std::vector<DesignTriangle> triangles;
};

// The first two are in the meshes' unit. README.md says which values suit which files.
struct Settings {
  double seam_width = cutfill_default_seam_width;
  double grade_tolerance = 0;
  // How much cut makes one unit of fill.
  double fill_factor = 1;
  // Zones, each with its phase. If there are any, those that are left out are in phase 0.
  std::vector<ZonePhase> phases{};

  // The result borrows `phases`. The library only reads a list whose capacity is 0.
  operator cutfill_Settings() const {
    const cutfill_ZonePhaseList listed{const_cast<ZonePhase *>(phases.data()), phases.size(), 0};
    return {seam_width, grade_tolerance, fill_factor, listed};
  }
};

struct Report {
  std::vector<ZoneRow> zones;
  Quantities total;
  int64_t existing_only_area;
  std::vector<Segment> boundaries;
  Haul earth_haul{};
  Haul topsoil_haul{};
  std::vector<PhaseRow> phases{};
};

struct Balanced {
  // How far the named zones were moved up, in the meshes' unit. It's a whole number of hundredths.
  double raise;
  // What measuring the design gives once they have been.
  Report report;
};

// A call was refused. `problem` has the positions, for a program that shows the fault on a drawing.
class Refusal : public std::invalid_argument {
public:
  explicit Refusal(const cutfill_Problem &found)
      : invalid_argument(describe(found)), problem(found) {}

  cutfill_Problem problem;

private:
  static std::string name(cutfill_Surface surface) {
    return surface == cutfill_Surface_existing ? "existing" : "design";
  }

  static std::string name(const char *noun, cutfill_Place place) {
    return name(place.surface) + " " + noun + " " + std::to_string(place.index);
  }

  static std::string describe(const cutfill_Problem &found) {
    switch (found.kind) {
    case cutfill_Problem_bad_vertex:
      return name("vertex", found.bad_vertex) + " is out of range or not a number";
    case cutfill_Problem_missing_vertex:
      return name("triangle", found.missing_vertex) + " names a vertex that doesn't exist";
    case cutfill_Problem_bad_topsoil_depth:
      return name("triangle", found.bad_topsoil_depth) +
             " has a topsoil depth that's out of range or not a number";
    case cutfill_Problem_bad_paving_depth:
      return name("triangle", found.bad_paving_depth) +
             " has a paving depth that's out of range or not a number";
    case cutfill_Problem_bad_respread_depth:
      return name("triangle", found.bad_respread_depth) +
             " has a respread depth that's out of range or not a number";
    case cutfill_Problem_overlap:
      return name(found.overlap.surface) + " triangles " + std::to_string(found.overlap.first) +
             " and " + std::to_string(found.overlap.second) + " overlap";
    case cutfill_Problem_design_too_large:
      return "the design covers over " + std::to_string(cutfill_max_design_area) + " square units";
    case cutfill_Problem_bad_seam_width:
      return "the seam width is out of range or not a number";
    case cutfill_Problem_bad_grade_tolerance:
      return "the grade tolerance is out of range or not a number";
    case cutfill_Problem_bad_fill_factor:
      return "the fill factor is out of range or not a number";
    case cutfill_Problem_bad_limit:
      return "the limit is out of range or not a number";
    case cutfill_Problem_unknown_zone:
      return "no design triangle has zone " + std::to_string(found.unknown_zone);
    case cutfill_Problem_zone_in_two_phases:
      return "zone " + std::to_string(found.zone_in_two_phases) + " is listed in two phases";
    }

    throw std::logic_error("cutfill.hpp is older than the library");
  }
};

struct BadMesh : Refusal {
  using Refusal::Refusal;
};

struct BadSetting : Refusal {
  using Refusal::Refusal;
};

namespace detail {

// All that a call allocates is in its heap, so freeing that frees the result too.
struct Heap : cutfill_Heap {
  explicit Heap(size_t memory_limit) : cutfill_Heap{} { limit = memory_limit; }
  Heap(const Heap &) = delete;
  ~Heap() { cutfill_free_heap(this); }
};

inline void expect_returned(cutfill_TryStatus status) {
  if (status == cutfill_OUT_OF_MEMORY) throw std::bad_alloc();
  if (status != cutfill_RETURNED) throw std::runtime_error(cutfill_stopped());
}

[[noreturn]] inline void refuse(const cutfill_Problem &problem) {
  switch (problem.kind) {
  case cutfill_Problem_bad_seam_width:
  case cutfill_Problem_bad_grade_tolerance:
  case cutfill_Problem_bad_fill_factor:
  case cutfill_Problem_bad_limit:
  case cutfill_Problem_unknown_zone:
  case cutfill_Problem_zone_in_two_phases:
    throw BadSetting(problem);
  default:
    throw BadMesh(problem);
  }
}

inline Report copy_of(const cutfill_Report &report) {
  return {{report.zones.data, report.zones.data + report.zones.size},
          report.total,
          report.existing_only_area,
          {report.boundaries.data, report.boundaries.data + report.boundaries.size},
          report.earth_haul,
          report.topsoil_haul,
          {report.phases.data, report.phases.data + report.phases.size}};
}

}  // namespace detail

// Measures the earthwork that turns the existing ground into the design. Any number of threads may
// call it at once. It throws BadMesh or BadSetting if one is refused, and std::bad_alloc if the
// library runs out of memory or needs over `memory_limit` bytes, where 0 is no limit. If the
// library stops for any other reason, such as a bug, it throws std::runtime_error.
inline Report measure_with(const Ground &existing, const Design &design, Units units,
                           Settings settings, size_t memory_limit = 0) {
  detail::Heap heap(memory_limit);
  const std::vector<cutfill_DesignTriangle> triangles(design.triangles.begin(),
                                                      design.triangles.end());
  const cutfill_Settings chosen = settings;
  cutfill_ReportOrProblem result{};
  const cutfill_TryStatus status = cutfill_TRY(
      &heap, result = cutfill_measure_with({existing.vertices.data(), existing.vertices.size()},
                                           {existing.triangles.data(), existing.triangles.size()},
                                           {design.vertices.data(), design.vertices.size()},
                                           {triangles.data(), triangles.size()},
                                           cutfill_Units(units), &chosen));

  detail::expect_returned(status);
  if (result.kind == cutfill_ReportOrProblem_failed) detail::refuse(result.failed);
  return detail::copy_of(result.ok);
}

// Measures with the default settings.
inline Report measure(const Ground &existing, const Design &design, Units units,
                      size_t memory_limit = 0) {
  return measure_with(existing, design, units, Settings{}, memory_limit);
}

// Moves some zones straight up or down, by no more than `limit`, to bring the site's cut and fill
// needed as close as they can be. It throws as `measure_with` does, and throws BadSetting for a
// limit that isn't from 0 to 100, or a zone that no design triangle has.
inline Balanced balance(const Ground &existing, const Design &design, Units units,
                        Settings settings, const std::vector<int64_t> &moving_zones, double limit,
                        size_t memory_limit = 0) {
  detail::Heap heap(memory_limit);
  const std::vector<cutfill_DesignTriangle> triangles(design.triangles.begin(),
                                                      design.triangles.end());
  const cutfill_Settings chosen = settings;
  cutfill_BalancedOrProblem result{};
  const cutfill_TryStatus status = cutfill_TRY(
      &heap, result = cutfill_balance({existing.vertices.data(), existing.vertices.size()},
                                      {existing.triangles.data(), existing.triangles.size()},
                                      {design.vertices.data(), design.vertices.size()},
                                      {triangles.data(), triangles.size()}, cutfill_Units(units),
                                      &chosen, {moving_zones.data(), moving_zones.size()}, limit));

  detail::expect_returned(status);
  if (result.kind == cutfill_BalancedOrProblem_failed) detail::refuse(result.failed);
  return {result.ok.raise, detail::copy_of(result.ok.report)};
}

}  // namespace cutfill
