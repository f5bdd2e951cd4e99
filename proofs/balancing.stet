// Why the search's trials come to the surplus in site_rules.stet.

part of site

spec fn Balancer.is_whole(self) -> Bool {
  @layers.size == @moves.size and every facet in @design.facets { 0 <= facet.index < @moves.size }
}

// What a facet adds to a trial of the zones that move, or of those that don't.
spec fn Balancer.share(self, facet: Facet, is_moving: Bool, raise: Int, column: Column) -> Int {
  layers = @layers.get(facet.index) else return 0
  if @moves.get(facet.index) != is_moving or raise.abs() > 10_000 { return 0 }
  @existing.facets.sum(other => shared_amount(facet, Layers { ..layers, raise }, other, column))
}

spec fn Balancer.amount(self, is_moving: Bool, raise: Int, column: Column) -> Int {
  @design.facets.sum(facet => @share(facet, is_moving, raise, column))
}

spec fn Balancer.surplus(self, raise: Int) -> Int {
  @amount(false, 0, :cut)
    + @amount(true, raise, :cut)
    - needed(@amount(false, 0, :fill) + @amount(true, raise, :fill), @fill_factor.trillionths)
}

spec fn Balancer.moves_ground_of(self, facet: Facet) -> Bool {
  @moves.get(facet.index) == true and any other in @existing.facets { shares_ground(facet, other) }
}

spec fn Balancer.moves_ground(self) -> Bool {
  any facet in @design.facets { @moves_ground_of(facet) }
}

spec fn Balancer.is_for(self, site: Site, settings: Settings) -> Bool {
  @existing.facets == site.existing()
    and @design.facets == site.design()
    and @layers == site.design_triangles.map(triangle => layers_of(triangle))
    and @moves == site.design_triangles.map(triangle => site.moving_zones.has(triangle.zone))
    and @fill_factor.trillionths == in_trillionths(settings.fill_factor)
}

proof fn trials_make_total(balancer: Balancer, site: Site, settings: Settings, column: Column) {
  require balancer.is_for(site, settings), column is :cut | :fill
  claim site.total(column)
    == balancer.amount(false, 0, column) + balancer.amount(true, site.raise, column)

  prove every facet in site.design() {
    site.in_site(facet, column)
      == balancer.share(facet, false, 0, column) + balancer.share(facet, true, site.raise, column)
  }
}

proof fn same_surplus(balancer: Balancer, site: Site, settings: Settings, raise: Int) {
  require balancer.is_for(site, settings), raise.abs() <= 10_000
  claim balancer.surplus(raise) == site.surplus(settings, raise)

  // The two have the same cut and the same fill.
  trials_make_total(balancer, site.raised(site.moving_zones, raise), settings, :cut)
  trials_make_total(balancer, site.raised(site.moving_zones, raise), settings, :fill)
}

proof fn best_is_balanced(balancer: Balancer, site: Site, settings: Settings, reach: Int) {
  require balancer.is_for(site, settings), site.raise.abs() <= reach <= 10_000
  require if balancer.moves_ground() {
    is_best(site.raise, reach, raise => balancer.surplus(raise))
  } else {
    site.raise == 0
  }

  claim site.is_balanced(settings, reach)

  prove balancer.moves_ground() == site.moves_measured_ground()
  prove every raise in -reach..=reach {
    balancer.surplus(raise) == site.surplus(settings, raise)
  } by {
    same_surplus(balancer, site, settings, raise)
  }
}
