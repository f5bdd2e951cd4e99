// Overlays the two meshes, one design facet at a time. Each piece that they share adds to its
// zone's volumes (tally.stet), to the ground that's covered (coverage.stet) and to the boundaries
// (boundary.stet).

part of site

// Measures the site with its moving zones raised by a number of hundredths.
fn GridSite.measure(self, raise: Int) -> Takeoff {
  proved require @is_for(@given) and raise.abs() <= 10_000
  spec raised = @given.raised(@given.moving_zones, raise)
  claim result.has_amounts_of(raised) and identical(result.site, raised)
  claim result.raise == raise and result.fill_factor == @settings.fill_factor

  prove @existing.facets == raised.existing() and @design.facets == raised.design()
  var zones = empty_tallies(@triangles)
  (ground, proposed) = (Stacking.by_size(@existing), Stacking.by_size(@design))
  var coverage = Coverage(ground, proposed)
  var tracer = Tracer(ground.by_patch(), proposed.by_patch(), @settings)
  spec facets = @design.tree.order.map(at => @design.facets[at])
  for done, at in @design.tree.order {
    invariant has_zones(zones, @triangles)
    invariant every zone, tally in zones {
      every column: Column {
        tally.measured(column) == facets[..done].sum(facet => raised.in_zone(facet, zone, column))
      }
    }

    invariant coverage.is_for(@existing, @design)
    invariant every below, other in @existing.facets {
      coverage.existing_covered[below]
        == facets[..done].sum(facet => new_area(facet, other, covers_of(facet, @design.facets)))
    }

    facet = @design.facets[at]
    own_layers = @layers[facet.index].raised(if @moves[facet.index] { raise } else { 0 })
    prove facets[done] == facet
    prove own_layers == raised.layers(@triangles[facet.index])
    proof one_more_facet(raised, facets, done)

    edit tally = zones.get(@triangles[facet.index].zone) else panic("every zone has a tally")
    @lay_over(at, own_layers, edit tally, edit coverage, edit tracer)
  }

  proof is_every_facet(@design)
  prove every zone, tally in zones {
    every column: Column { tally.measured(column) == raised.measured(zone, column) }
  }

  prove every below, other in @existing.facets {
    coverage.existing_covered[below]
      == @design.facets.sum(facet => new_area(facet, other, covers_of(facet, @design.facets)))
  }

  Takeoff {
    tallies: in_order(zones, @triangles),
    existing_only_area: coverage.existing_only_area(),
    boundaries: tracer.finish(),
    fill_factor: @settings.fill_factor,
    raise,
    site: proof_only(raised),
  }
}

// Lays the design facet at `above` over the existing ground. Finding its pieces is most of the
// work, so each is found once, and handed to the three that need it.
fn GridSite.lay_over(
  self,
  above: Int,
  layers: Layers,
  edit tally: Tally,
  edit coverage: Coverage,
  edit tracer: Tracer,
) {
  proved require 0 <= above < @design.facets.size and coverage.is_for(@existing, @design)
  spec laid = @design.facets[above]
  spec covers = covers_of(laid, @design.facets)
  claim coverage.is_for(@existing, @design)
  claim tally.zone == old tally.zone
  claim every column: Column {
    tally.measured(column)
      == (old tally).measured(column) + facet_amount(laid, layers, @existing.facets, column)
  }

  claim every below, other in @existing.facets {
    coverage.existing_covered[below]
      == (old coverage.existing_covered)[below] + new_area(laid, other, covers)
  }

  facet = @design.facets[above]
  var covered: i128 = 0
  near = @existing.near(facet)
  spec others = near.map(below => @existing.facets[below])
  for done, below in near {
    invariant tally.zone == old tally.zone and coverage.is_for(@existing, @design)
    invariant covered
      == others[..done].sum(other => new_area(facet, other, covers_of(other, @existing.facets)))
    invariant every column: Column {
      tally.measured(column)
        == (old tally).measured(column)
          + others[..done].sum(other => shared_amount(facet, layers, other, column))
    }

    invariant every at, other in @existing.facets {
      coverage.existing_covered[at]
        == (old coverage.existing_covered)[at]
          + if near[..done].has(at) { new_area(facet, other, covers) } else { 0 }
    }

    piece = shared_piece(facet, @existing.facets[below]) else continue
    parts = split(piece, layers.offset())
    tally.add_part(parts.0, layers)
    if parts.1 is some(part) { tally.add_part(part, layers) }
    covered += coverage.add(piece, above, below)
    tracer.add(piece, parts, layers.offset(), above, below)
  }

  proof only_near_count(
    near,
    @existing.facets,
    other => new_area(facet, other, covers_of(other, @existing.facets)),
  )
  prove every column: Column {
    others.sum(other => shared_amount(facet, layers, other, column))
      == @existing.facets.sum(other => shared_amount(facet, layers, other, column))
  } by {
    only_near_count(near, @existing.facets, other => shared_amount(facet, layers, other, column))
  }

  tally.add_area(facet.double_area(), uncovered(facet, covered))
}

fn empty_tallies(triangles: [DesignTriangle]) -> Map<Int, Tally> {
  claim has_zones(result, triangles)
  claim every _, tally in result {
    every column: Column { tally.measured(column) == 0 }
  }

  var zones = Map<Int, Tally>()
  for triangle in triangles { _ = zones.get_or_insert(triangle.zone, Tally(triangle.zone)) }
  zones
}

fn in_order(zones: Map<Int, Tally>, triangles: [DesignTriangle]) -> List<Tally> {
  proved require has_zones(zones, triangles)
  claim lists_zones(result.map(tally => tally.zone), triangles)
  claim every tally in result { zones.get(tally.zone) == tally }

  zones.values().sorted_by(tally => tally.zone)
}
