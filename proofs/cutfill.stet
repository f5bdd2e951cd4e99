// Why a report that rounds a site's amounts keeps the rules about unmeasured ground.

part of cutfill

proof fn unsurveyed_is_left_out(report: Report, site: Site, units: Units, settings: Settings) {
  require report.rounds_amounts(site, units), report.rounds_fill_needed(site, units, settings)
  claim report.leaves_out_unsurveyed(site)
}

proof fn areas_are_accounted_for(report: Report, site: Site, units: Units) {
  require report.rounds_amounts(site, units)
  claim report.accounts_for_areas(site)
}

proof fn phases_are_true(
  report: Report,
  tallies: [Tally],
  site: Site,
  units: Units,
  settings: Settings,
) {
  spec zones = report.zones
  spec phases = zones.map(row => phase_of(row.zone, settings.phases))
  spec needs = tallies.map(tally => needed(tally.fill, in_trillionths(settings.fill_factor)))

  require zones.map(row => row.zone) == tallies.map(tally => tally.zone)
  require every tally in tallies {
    every column: Column { tally.amount(column) == site.amount(tally.zone, column) }
  }

  require lists_phases(report.phases, phases) and make_total(report.phases, report.total)
  require every row in report.phases { row.is_sum_of(zones, phases) }
  require rounds_phases(
    zones.map(row => row.quantities.fill_needed),
    needs,
    phases,
    Column.fill.unit(units),
  )
  require every column: Column {
    rounds_phases(
      zones.map(row => row.quantities.figure(column)),
      tallies.map(tally => tally.amount(column)),
      phases,
      column.unit(units),
    )
  }

  claim report.subtotals(site, units, settings)

  prove zones.map(row => site.fill_needed(row.zone, settings)) == needs
  prove every column: Column {
    zones.map(row => site.amount(row.zone, column)) == tallies.map(tally => tally.amount(column))
  }
}

proof fn columns_add_up(zones: [ZoneRow], total: Quantities) {
  require adds_up(zones, total)
  claim every column: Column {
    zones.sum(row => row.quantities.figure(column)) == total.figure(column)
  } by {
    cases column
  }
}
