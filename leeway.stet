// Which zones a caller lets move, and how far.

import ./grid { steps_per_hundredth, to_steps }
import ./mesh { DesignTriangle }
import ./problem { Problem }

// The limit is in the meshes' unit. By default nothing moves.
pub data Leeway { zones: [Int] = [], limit: F64 = 0.0 }

spec fn Leeway.has_fair_limit(self) -> Bool { 0.0 <= @limit <= 100.0 }

spec fn is_named(zone: Int, triangles: [DesignTriangle]) -> Bool {
  triangles.any(triangle => triangle.zone == zone)
}

pub spec fn Leeway.is_fair(self, triangles: [DesignTriangle]) -> Bool {
  @has_fair_limit() and every zone in @zones { is_named(zone, triangles) }
}

// Says that a problem names a limit that's out of range, or a zone to move that isn't there.
pub spec fn Leeway.has_fault(self, problem: Problem, triangles: [DesignTriangle]) -> Bool {
  (problem is :bad_limit and not @has_fair_limit())
    or (problem is :unknown_zone(zone) and @zones.has(zone) and not is_named(zone, triangles))
}

// Says that this is the most hundredths that are within the limit.
pub spec fn Leeway.reaches(self, reach: Int) -> Bool {
  0 <= reach <= 10_000 and F64(reach) / 100.0 <= @limit < F64(reach + 1) / 100.0
}

// Returns the most hundredths that the zones may move, either way.
pub fn Leeway.read(self, triangles: [DesignTriangle]) -> Int fails Problem {
  claim succeeds == @is_fair(triangles)
  claim if fails problem { @has_fault(problem, triangles) }
  claim if succeeds { @reaches(result) }

  if not 0.0 <= @limit <= 100.0 { fail :bad_limit }
  if not @zones.is_empty() {
    known = Set.of(triangles.map(triangle => triangle.zone))
    if @zones.first_where(zone => not known.has(zone)) is some(zone) { fail :unknown_zone(zone) }
  }

  // Multiplying by 100 and rounding down would take a limit of 0.29 for 0.28.
  reach = to_steps(@limit) / steps_per_hundredth
  if as_length(reach) <= @limit { reach } else { reach - 1 }
}

pub fn as_length(hundredths: Int) -> F64 { F64(hundredths) / 100.0 }

pub spec fn in_hundredths(length: F64) -> Int { (length * 100.0).round().to_int() else 0 }

pub proof fn shorter_is_within(shorter: Int, longer: Int) {
  require 0 <= shorter <= longer <= 10_001
  claim as_length(shorter) <= as_length(longer)
}

pub proof fn reads_back(hundredths: Int) {
  require -10_000 <= hundredths <= 10_000
  claim in_hundredths(as_length(hundredths)) == hundredths
}
