// Why a report that rounds a site's amounts keeps the rules about unmeasured ground.

part of report

proof fn unsurveyed_is_left_out(report: Report, site: Site, units: Units, settings: Settings) {
  require report.rounds_amounts(site, units, settings)
  claim report.leaves_out_unsurveyed(site)
}

proof fn areas_are_accounted_for(report: Report, site: Site, units: Units, settings: Settings) {
  require report.rounds_amounts(site, units, settings)
  claim report.accounts_for_areas(site)
}
