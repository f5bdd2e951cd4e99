// What the caller can choose, to suit its soil, its bid and how its files were rounded.

import ./grid { in_steps, to_steps }
import ./phases { ZonePhase }
import ./problem { Problem }
import ./shrinkage { FillFactor, in_trillionths }

// This suits files with three decimal places.
export const default_seam_width = 0.002

// The first two are in the meshes' unit, and change no quantity.
pub data Settings {
  // Where two patches of one mesh are joined without sharing their vertices, rounding leaves a
  // crack or an overlap. One of up to this width counts as a join. It's from 0.002 to 0.1.
  seam_width: F64 = default_seam_width,
  // For boundaries, ground is on grade wherever the stripped ground is within this much of the
  // subgrade. It's from 0 to 1.
  grade_tolerance: F64 = 0.0,
  // How much cut makes one unit of fill. It's from 0.5 to 2, and changes no column but fill needed.
  fill_factor: F64 = 1.0,
  // If this lists any zone, the report has a row for each phase. The zones that it leaves out are
  // in phase 0, and its order makes no difference.
  phases: List<ZonePhase> = [],
}

spec fn Settings.has_fair_seam_width(self) -> Bool { 0.002 <= @seam_width <= 0.1 }
spec fn Settings.has_fair_grade_tolerance(self) -> Bool { 0.0 <= @grade_tolerance <= 1.0 }
spec fn Settings.has_fair_fill_factor(self) -> Bool { 0.5 <= @fill_factor <= 2.0 }

pub spec fn Settings.are_fair(self) -> Bool {
  @has_fair_seam_width() and @has_fair_grade_tolerance() and @has_fair_fill_factor()
}

// Says that a problem names a setting that's out of range or not a number.
pub spec fn Settings.has_fault(self, problem: Problem) -> Bool {
  (problem is :bad_seam_width and not @has_fair_seam_width())
    or (problem is :bad_grade_tolerance and not @has_fair_grade_tolerance())
    or (problem is :bad_fill_factor and not @has_fair_fill_factor())
}

// Settings that have been checked. The first two are in grid steps.
pub data GridSettings { seam_width: Int, grade_tolerance: Int, fill_factor: FillFactor }

pub fn Settings.read(self) -> GridSettings fails Problem {
  claim succeeds == @are_fair()
  claim if succeeds {
    result.seam_width == in_steps(@seam_width)
      and result.grade_tolerance == in_steps(@grade_tolerance)
      and result.fill_factor.trillionths == in_trillionths(@fill_factor)
  }

  claim if fails problem { @has_fault(problem) }

  if not 0.002 <= @seam_width <= 0.1 { fail :bad_seam_width }
  if not 0.0 <= @grade_tolerance <= 1.0 { fail :bad_grade_tolerance }
  if not 0.5 <= @fill_factor <= 2.0 { fail :bad_fill_factor }
  GridSettings {
    seam_width: to_steps(@seam_width),
    grade_tolerance: to_steps(@grade_tolerance),
    fill_factor: FillFactor(@fill_factor),
  }
}
