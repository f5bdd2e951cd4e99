// Which phase each zone is bid and built in, and each phase's line of the table.

part proofs/phases

import ./mesh { DesignTriangle }
import ./problem { Problem }
import ./rounding { subtotal }
import ./tally { Column, Quantities, ZoneRow }

// Puts a zone in a phase. A phase's number may be any that a zone's may be.
pub data ZonePhase { zone: Int, phase: Int }

// The phase that a list gives a zone, which is 0 if it leaves the zone out.
pub spec fn phase_of(zone: Int, listed: [ZonePhase]) -> Int {
  listed.first_where(entry => entry.zone == zone)?.phase else 0
}

spec fn is_unknown(zone: Int, listed: [ZonePhase], triangles: [DesignTriangle]) -> Bool {
  listed.any(entry => entry.zone == zone) and not triangles.any(triangle => triangle.zone == zone)
}

spec fn is_in_two(zone: Int, listed: [ZonePhase]) -> Bool {
  any a in listed {
    any b in listed { a.zone == zone and b.zone == zone and a.phase != b.phase }
  }
}

pub spec fn are_fair_phases(listed: [ZonePhase], triangles: [DesignTriangle]) -> Bool {
  every entry in listed {
    not is_unknown(entry.zone, listed, triangles) and not is_in_two(entry.zone, listed)
  }
}

// Says that a problem names a listed zone that isn't there, or that's in two phases.
pub spec fn is_phase_fault(
  problem: Problem,
  listed: [ZonePhase],
  triangles: [DesignTriangle],
) -> Bool {
  (problem is :unknown_zone(zone) and is_unknown(zone, listed, triangles))
    or (problem is :zone_in_two_phases(zone) and is_in_two(zone, listed))
}

// Returns the phase of each zone that's listed.
pub fn read_phases(listed: [ZonePhase], triangles: [DesignTriangle]) -> Map<Int, Int>
    fails Problem {
  claim succeeds == are_fair_phases(listed, triangles)
  claim if fails problem { is_phase_fault(problem, listed, triangles) }
  claim if succeeds {
    every zone: Int { (result.get(zone) else 0) == phase_of(zone, listed) }
  }

  var phases = Map<Int, Int>()
  if listed.is_empty() { return phases }

  // Sorting keeps the list's order from deciding which of two bad zones is named.
  known = Set.of(triangles.map(triangle => triangle.zone))
  in_order = listed.sorted_by(entry => entry.zone)
  for done, entry in in_order {
    invariant every earlier in in_order[..done] {
      known.has(earlier.zone) and phases.get(earlier.zone) == earlier.phase
    }

    invariant every zone, phase in phases { listed.has(ZonePhase { zone, phase }) }

    if not known.has(entry.zone) { fail :unknown_zone(entry.zone) }
    if phases.get_or_insert(entry.zone, entry.phase) != entry.phase {
      fail :zone_in_two_phases(entry.zone)
    }
  }

  phases
}

// Each figure is exactly the sum of that column over the phase's zones.
pub data PhaseRow { phase: Int, quantities: Quantities }

// Says that these are the phases that the zones are in, once each and in order.
pub spec fn lists_phases(rows: [PhaseRow], phases: [Int]) -> Bool {
  numbers = rows.map(row => row.phase)
  (every phase in phases { numbers.has(phase) })
    and (every number in numbers { phases.has(number) })
    and every i in 1..numbers.size { numbers[i - 1] < numbers[i] }
}

// Says that in every column, the phase's zones add up to its row.
pub spec fn PhaseRow.is_sum_of(self, zones: [ZoneRow], phases: [Int]) -> Bool {
  @quantities.fill_needed == subtotal(zones.map(row => row.quantities.fill_needed), phases, @phase)
    and every column: Column {
      @quantities.figure(column)
        == subtotal(zones.map(row => row.quantities.figure(column)), phases, @phase)
    }
}

// Says that in every column, the phases add up to the total.
pub spec fn make_total(rows: [PhaseRow], total: Quantities) -> Bool {
  rows.sum(row => row.quantities.fill_needed) == total.fill_needed and every column: Column {
    rows.sum(row => row.quantities.figure(column)) == total.figure(column)
  }
}

// Returns a row for each phase, in order of their numbers. `phases` has each zone's phase.
pub fn add_by_phase(zones: [ZoneRow], phases: [Int]) -> List<PhaseRow> {
  require phases.size == zones.size
  claim lists_phases(result, phases)
  claim every row in result { row.is_sum_of(zones, phases) }
  claim result.sum(row => row.quantities.fill_needed)
    == zones.sum(row => row.quantities.fill_needed)
  claim every column: Column {
    result.sum(row => row.quantities.figure(column))
      == zones.sum(row => row.quantities.figure(column))
  }

  var rows = Map<Int, PhaseRow>()
  for at, zone in zones {
    invariant every phase: Int { rows.has(phase) == phases[..at].has(phase) }
    invariant every phase, row in rows { row.phase == phase }
    invariant every phase: Int { has_sums(rows.get(phase), zones[..at], phases, phase) }
    invariant rows.values().sum(row => row.quantities.fill_needed)
      == zones[..at].sum(row => row.quantities.fill_needed)
    invariant every column: Column {
      rows.values().sum(row => row.quantities.figure(column))
        == zones[..at].sum(row => row.quantities.figure(column))
    }

    proof one_more_zone(zones, phases, at)
    phase = phases[at]
    quantities =
      rows.get(phase).map(row => row.quantities.plus(zone.quantities)) else zone.quantities
    rows[phase] = PhaseRow { phase, quantities }
  }

  prove every phase in phases { rows.values().map(row => row.phase).has(phase) }
  rows.values().sorted_by(row => row.phase)
}
