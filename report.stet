// What a call returns, and how it's made from a site's exact amounts.

part report_rules, proofs/report

import ./boundary { Segment }
import ./columns { Column, Quantities, Units, area_unit }
import ./haul { Haul }
import ./phases { phase_of }
import ./rounding { is_adjacent, is_nearest, round_nearest, subtotal }
import ./settings { Settings }
import ./site { Site, Takeoff, lists_zones }
import ./zone_table { PhaseRow, Table, ZoneRow, amounts_of, lists_phases, round_table }

pub data Report {
  // A row for each zone that a design triangle names, in order of their numbers.
  zones: List<ZoneRow>,
  // Each of these is exactly the sum of its column in `zones`.
  total: Quantities,
  // The unmeasured area that the existing mesh covers and the design doesn't. It's in no zone.
  existing_only_area: Int,
  // Where cut, fill and ground that's on grade meet each other, in no particular order.
  boundaries: List<Segment>,
  // What's left between the totals of cut and fill needed.
  earth_haul: Haul,
  // What's left between the totals of topsoil and respread. It's never traded for earth.
  topsoil_haul: Haul,
  // A row for each phase that has a zone, in order of their numbers, or none if the settings list
  // no zone. They too add up exactly to `total`.
  phases: List<PhaseRow>,
}

// `listed` has the phase of each zone that the settings list.
pub fn Report.new(
  take takeoff: Takeoff,
  listed: Map<Int, Int>,
  units: Units,
  settings: Settings,
) -> Report {
  spec site = (old takeoff).site
  proved require takeoff.is_true_of(takeoff.site, settings)
  proved require every zone: Int { (listed.get(zone) else 0) == phase_of(zone, settings.phases) }
  claim result.is_true_of(site, units, settings)

  phases = takeoff.tallies.map(tally => listed.get(tally.zone) else 0)
  rounded = round_table(takeoff.tallies, phases, units, takeoff.fill_factor)
  spec (tallies, factor, whole) = (takeoff.tallies, takeoff.fill_factor, rounded)
  total = rounded.total
  report = Report {
    zones: take rounded.zones,
    total,
    existing_only_area: round_nearest(takeoff.existing_only_area, area_unit),
    boundaries: take takeoff.boundaries,
    earth_haul: Haul(total.cut, total.fill_needed),
    topsoil_haul: Haul(total.topsoil, total.respread),
    phases: if settings.phases.is_empty() { [] } else { take rounded.phases },
  }

  prove phases == whole.zones.map(row => phase_of(row.zone, settings.phases))
  prove every column: Column {
    whole.zones.map(row => site.amount(row.zone, column, settings))
      == amounts_of(tallies, column, factor)
  }

  proof table_is_true(report, whole, site, units, settings)
  proof unsurveyed_is_left_out(report, site, units, settings)
  proof areas_are_accounted_for(report, site, units, settings)
  report
}
