// Which phase each zone is bid and built in.

import ./mesh { DesignTriangle }
import ./problem { Problem }

// Puts a zone in a phase. A phase's number may be any that a zone's may be.
pub data ZonePhase { zone: Int, phase: Int }

// The phase that a list gives a zone, which is 0 if it leaves the zone out.
pub spec fn phase_of(zone: Int, listed: [ZonePhase]) -> Int {
  listed.first_where(entry => entry.zone == zone)?.phase else 0
}

spec fn is_unknown(zone: Int, listed: [ZonePhase], triangles: [DesignTriangle]) -> Bool {
  listed.any(entry => entry.zone == zone) and not triangles.any(triangle => triangle.zone == zone)
}

spec fn is_in_two(zone: Int, listed: [ZonePhase]) -> Bool {
  any a in listed {
    any b in listed { a.zone == zone and b.zone == zone and a.phase != b.phase }
  }
}

pub spec fn are_fair_phases(listed: [ZonePhase], triangles: [DesignTriangle]) -> Bool {
  every entry in listed {
    not is_unknown(entry.zone, listed, triangles) and not is_in_two(entry.zone, listed)
  }
}

// Says that a problem names a listed zone that isn't there, or that's in two phases.
pub spec fn is_phase_fault(
  problem: Problem,
  listed: [ZonePhase],
  triangles: [DesignTriangle],
) -> Bool {
  (problem is :unknown_zone(zone) and is_unknown(zone, listed, triangles))
    or (problem is :zone_in_two_phases(zone) and is_in_two(zone, listed))
}

// Returns the phase of each zone that's listed.
pub fn read_phases(listed: [ZonePhase], triangles: [DesignTriangle]) -> Map<Int, Int>
    fails Problem {
  claim succeeds == are_fair_phases(listed, triangles)
  claim if fails problem { is_phase_fault(problem, listed, triangles) }
  claim if succeeds {
    every zone: Int { (result.get(zone) else 0) == phase_of(zone, listed) }
  }

  var phases = Map<Int, Int>()
  if listed.is_empty() { return phases }

  // Sorting keeps the list's order from deciding which of two bad zones is named.
  known = Set.of(triangles.map(triangle => triangle.zone))
  in_order = listed.sorted_by(entry => entry.zone)
  for done, entry in in_order {
    invariant every earlier in in_order[..done] {
      known.has(earlier.zone) and phases.get(earlier.zone) == earlier.phase
    }

    invariant every zone, phase in phases { listed.has(ZonePhase { zone, phase }) }

    if not known.has(entry.zone) { fail :unknown_zone(entry.zone) }
    if phases.get_or_insert(entry.zone, entry.phase) != entry.phase {
      fail :zone_in_two_phases(entry.zone)
    }
  }

  phases
}
