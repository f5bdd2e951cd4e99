// What the caller can choose, to suit how its files were rounded.

import ./mesh { Problem, in_steps, to_steps }

// This suits files with three decimal places.
export const default_seam_width = 0.002

// Both are in the meshes' unit, and neither changes a quantity.
pub data Settings {
  // Where two patches of one mesh are joined without sharing their vertices, rounding leaves a
  // crack or an overlap. One of up to this width counts as a join. It's from 0.002 to 0.1.
  seam_width: F64 = default_seam_width,
  // For boundaries, ground is on grade wherever the stripped ground is within this much of the
  // subgrade. It's from 0 to 1.
  grade_tolerance: F64 = 0.0,
}

spec fn Settings.has_fair_seam_width(self) -> Bool { 0.002 <= @seam_width <= 0.1 }
spec fn Settings.has_fair_grade_tolerance(self) -> Bool { 0.0 <= @grade_tolerance <= 1.0 }

pub spec fn Settings.are_fair(self) -> Bool {
  @has_fair_seam_width() and @has_fair_grade_tolerance()
}

// Says that a problem names a setting that's out of range or not a number.
pub spec fn Settings.has_fault(self, problem: Problem) -> Bool {
  (problem is :bad_seam_width and not @has_fair_seam_width())
    or (problem is :bad_grade_tolerance and not @has_fair_grade_tolerance())
}

// Returns the seam width and the grade tolerance, in grid steps.
pub fn Settings.read(self) -> (Int, Int) fails Problem {
  claim succeeds == @are_fair()
  claim if succeeds {
    result == (in_steps(@seam_width), in_steps(@grade_tolerance))
  }

  claim if fails problem { @has_fault(problem) }

  if not 0.002 <= @seam_width <= 0.1 { fail :bad_seam_width }
  if not 0.0 <= @grade_tolerance <= 1.0 { fail :bad_grade_tolerance }
  (to_steps(@seam_width), to_steps(@grade_tolerance))
}
