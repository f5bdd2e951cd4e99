// Why a call was refused, and where the fault is.

pub type Surface = existing | design

// A position in one surface's list of vertices or of triangles.
pub data Place { surface: Surface, index: Int }

// The positions of two triangles in one surface's list, with the earlier one first.
pub data TrianglePair { surface: Surface, first: Int, second: Int }

// Why the meshes, the settings or the zones to move were refused.
pub type Problem =
  // This vertex has a number that's out of range, infinite or NaN.
  | bad_vertex(Place)
  // This triangle names a vertex that isn't in the list.
  | missing_vertex(Place)
  // This triangle's topsoil depth is negative, out of range or NaN.
  | bad_topsoil_depth(Place)
  // These triangles cover the same ground, which would be counted twice.
  | overlap(TrianglePair)
  // The design covers more than `max_design_area`.
  | design_too_large
  // The seam width is out of range or NaN.
  | bad_seam_width
  // The grade tolerance is out of range or NaN.
  | bad_grade_tolerance
  // This triangle's paving depth is negative, out of range or NaN.
  | bad_paving_depth(Place)
  // This triangle's respread depth is negative, out of range or NaN.
  | bad_respread_depth(Place)
  // The fill factor is out of range or NaN.
  | bad_fill_factor
  // The limit on a raise is out of range or NaN.
  | bad_limit
  // No design triangle has this zone, which was named to move or listed in a phase.
  | unknown_zone(Int)
  // This zone is listed in more than one phase.
  | zone_in_two_phases(Int)
