// Why the search's trials come to the surplus in site_rules.stet.

part of site

spec fn GridSite.is_whole(self) -> Bool {
  @layers.size == @moves.size and every facet in @design.facets { 0 <= facet.index < @moves.size }
}

// What a facet adds to a trial of the zones that move, or of those that don't.
spec fn GridSite.share(self, facet: Facet, is_moving: Bool, raise: Int, column: Column) -> Int {
  layers = @layers.get(facet.index) else return 0
  if @moves.get(facet.index) != is_moving or raise.abs() > 10_000 { return 0 }
  @existing.facets.sum(other => shared_amount(facet, Layers { ..layers, raise }, other, column))
}

spec fn GridSite.amount(self, is_moving: Bool, raise: Int, column: Column) -> Int {
  @design.facets.sum(facet => @share(facet, is_moving, raise, column))
}

spec fn GridSite.surplus(self, raise: Int) -> Int {
  @amount(false, 0, :cut)
    + @amount(true, raise, :cut)
    - needed(
      @amount(false, 0, :fill) + @amount(true, raise, :fill),
      @settings.fill_factor.trillionths,
    )
}

spec fn GridSite.moves_ground_of(self, facet: Facet) -> Bool {
  @moves.get(facet.index) == true and any other in @existing.facets { shares_ground(facet, other) }
}

spec fn GridSite.moves_ground(self) -> Bool {
  any facet in @design.facets { @moves_ground_of(facet) }
}

spec fn GridSite.is_balancing(self, site: Site, settings: Settings) -> Bool {
  @is_for(site) and @settings.fill_factor.trillionths == in_trillionths(settings.fill_factor)
}

proof fn trials_make_total(gridded: GridSite, site: Site, settings: Settings, column: Column) {
  require gridded.is_balancing(site, settings), column is :cut | :fill
  claim site.total(column)
    == gridded.amount(false, 0, column) + gridded.amount(true, site.raise, column)

  prove every facet in site.design() {
    site.in_site(facet, column)
      == gridded.share(facet, false, 0, column) + gridded.share(facet, true, site.raise, column)
  }
}

proof fn same_surplus(gridded: GridSite, site: Site, settings: Settings, raise: Int) {
  require gridded.is_balancing(site, settings), raise.abs() <= 10_000
  claim gridded.surplus(raise) == site.surplus(settings, raise)

  // The two have the same cut and the same fill.
  trials_make_total(gridded, site.raised(site.moving_zones, raise), settings, :cut)
  trials_make_total(gridded, site.raised(site.moving_zones, raise), settings, :fill)
}

proof fn best_is_balanced(gridded: GridSite, site: Site, settings: Settings, reach: Int) {
  require gridded.is_balancing(site, settings), site.raise.abs() <= reach <= 10_000
  require if gridded.moves_ground() {
    is_best(site.raise, reach, raise => gridded.surplus(raise))
  } else {
    site.raise == 0
  }

  claim site.is_balanced(settings, reach)

  prove gridded.moves_ground() == site.moves_measured_ground()
  prove every raise in -reach..=reach {
    gridded.surplus(raise) == site.surplus(settings, raise)
  } by {
    same_surplus(gridded, site, settings, raise)
  }
}
