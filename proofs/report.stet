// Why a report that rounds a site's amounts is true of it, and keeps the rules about unmeasured
// ground.

part of report

proof fn table_is_true(
  report: Report,
  rounded: Table,
  site: Site,
  units: Units,
  settings: Settings,
) {
  spec phases = rounded.zones.map(row => phase_of(row.zone, settings.phases))

  require report.zones == rounded.zones and report.total == rounded.total
  require lists_phases(rounded.phases, phases)
  require every column: Column {
    rounded.rounds(
      column,
      rounded.zones.map(row => site.amount(row.zone, column, settings)),
      phases,
      units,
    )
  }

  claim report.adds_up() and report.rounds_amounts(site, units, settings)
  claim if report.phases == rounded.phases { report.subtotals(site, units, settings) }
}

proof fn unsurveyed_is_left_out(report: Report, site: Site, units: Units, settings: Settings) {
  require report.rounds_amounts(site, units, settings)
  claim report.leaves_out_unsurveyed(site)
}

proof fn areas_are_accounted_for(report: Report, site: Site, units: Units, settings: Settings) {
  require report.rounds_amounts(site, units, settings)
  claim report.accounts_for_areas(site)
}
