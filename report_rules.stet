// What the claims mean by a true report of a site. None of this is built.

part of report

pub spec fn Report.is_true_of(self, site: Site, units: Units, settings: Settings) -> Bool {
  lists_zones(@zones.map(row => row.zone), site.design_triangles)
    and @adds_up()
    and @earth_haul.settles(@total.cut, @total.fill_needed)
    and @topsoil_haul.settles(@total.topsoil, @total.respread)
    and @rounds_amounts(site, units, settings)
    and is_nearest(@existing_only_area, site.existing_only_area(), area_unit)
    and @leaves_out_unsurveyed(site)
    and @accounts_for_areas(site)
    and if settings.phases.is_empty() {
      @phases.is_empty()
    } else {
      @subtotals(site, units, settings)
    }
}

spec fn Report.adds_up(self) -> Bool {
  every column: Column {
    @zones.sum(row => row.quantities.figure(column)) == @total.figure(column)
  }
}

// Each total is the nearest whole number to its exact amount, and each zone's figure is its own
// rounded up or down.
spec fn Report.rounds_amounts(self, site: Site, units: Units, settings: Settings) -> Bool {
  every column: Column {
    is_nearest(
      @total.figure(column),
      @zones.sum(row => site.amount(row.zone, column, settings)),
      column.unit(units),
    )
      and every row in @zones {
        is_adjacent(
          row.quantities.figure(column),
          site.amount(row.zone, column, settings),
          column.unit(units),
        )
      }
  }
}

// Each phase's row is the sum of its zones, and the phases make up the site. Adding up isn't bought
// by moving a figure, since each is also the phase's own exact amount rounded up or down.
spec fn Report.subtotals(self, site: Site, units: Units, settings: Settings) -> Bool {
  phases = @zones.map(row => phase_of(row.zone, settings.phases))
  lists_phases(@phases, phases) and every column: Column {
    @phases.sum(row => row.quantities.figure(column)) == @total.figure(column)
      and every row in @phases {
        row.quantities.figure(column)
            == subtotal(@zones.map(each => each.quantities.figure(column)), phases, row.phase)
          and is_adjacent(
            row.quantities.figure(column),
            subtotal(
              @zones.map(each => site.amount(each.zone, column, settings)),
              phases,
              row.phase,
            ),
            column.unit(units),
          )
      }
  }
}

// Nobody bids on earth in a zone that wasn't surveyed, and all of that zone shows as unmeasured.
spec fn Report.leaves_out_unsurveyed(self, site: Site) -> Bool {
  every row in @zones {
    if site.is_unsurveyed(row.zone) {
      row.quantities.cut == 0
        and row.quantities.fill == 0
        and row.quantities.topsoil == 0
        and row.quantities.paving == 0
        and row.quantities.respread == 0
        and row.quantities.fill_needed == 0
        and row.quantities.measured_area == 0
        and is_adjacent(row.quantities.unmeasured_area, site.zone_area(row.zone), area_unit)
    }
  }
}

// A zone's two areas make up its whole area, apart from the rounding of each.
spec fn Report.accounts_for_areas(self, site: Site) -> Bool {
  every row in @zones {
    area = row.quantities.measured_area + row.quantities.unmeasured_area
    (area * area_unit - site.zone_area(row.zone)).abs() < 2 * area_unit
  }
}
