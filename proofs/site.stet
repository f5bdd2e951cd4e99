// Why the overlay's running totals come to the sums in site_rules.stet.

part of site

// Says that this is what reading the site gives.
spec fn GridSite.is_for(self, site: Site) -> Bool {
  @existing.facets == site.existing()
    and @design.facets == site.design()
    and identical(@triangles, site.design_triangles)
    and @layers == site.design_triangles.map(triangle => layers_of(triangle))
    and @moves == site.design_triangles.map(triangle => site.moving_zones.has(triangle.zone))
}

spec fn has_zones(zones: Map<Int, Tally>, triangles: [DesignTriangle]) -> Bool {
  (every triangle in triangles { zones.has(triangle.zone) })
    and every zone, tally in zones { tally.zone == zone and triangles.any(t => t.zone == zone) }
}

// A facet counts in its own zone, with its own layers, and in no other.
proof fn one_more_facet(site: Site, facets: [Facet], done: Int) {
  require 0 <= done < facets.size and 0 <= facets[done].index < site.design_triangles.size

  spec triangle = site.design_triangles[facets[done].index]
  claim every zone: Int {
    every column: Column {
      facets[..done + 1].sum(facet => site.in_zone(facet, zone, column))
        == facets[..done].sum(facet => site.in_zone(facet, zone, column))
          + if zone == triangle.zone {
            facet_amount(facets[done], site.layers(triangle), site.existing(), column)
          } else {
            0
          }
    }
  }
}

proof fn is_every_facet(mesh: Mesh) {
  claim is_permutation(mesh.tree.order.map(at => mesh.facets[at]), mesh.facets)

  prove range_list(0, mesh.facets.size).map(at => mesh.facets[at]) == mesh.facets
}

// A sum over the facets that were found is the sum over them all, if the rest add nothing.
proof fn only_near_count(near: [Int], facets: [Facet], amount: fn(Facet) -> Int) {
  require every at in near { 0 <= at < facets.size }
  require every at, facet in facets {
    near.count_of(at) == 1 or (near.count_of(at) == 0 and amount(facet) == 0)
  }

  claim near.map(at => facets[at]).sum(amount) == facets.sum(amount)

  all = range_list(0, facets.size)
  prove every x in near + all {
    all.filter(at => near.has(at)).count_of(x) == near.count_of(x)
  } by {
    filter_keeps(all, near, x)
    counts_once(facets.size, x)
  }

  prove is_permutation(near, all.filter(at => near.has(at)))
  permutation_sum(near, all.filter(at => near.has(at)), at => amount(facets[at]))
  filter_sum(all, at => near.has(at), at => amount(facets[at]))
  sum_same(all, at => if near.has(at) { amount(facets[at]) } else { 0 }, at => amount(facets[at]))
  sum_of_map(all, facets, amount)
}

proof fn counts_once(size: Int, x: Int) {
  claim range_list(0, size).count_of(x) == Int(0 <= x < size)
}

proof fn filter_keeps(all: [Int], near: [Int], x: Int) {
  claim all.filter(at => near.has(at)).count_of(x) == if near.has(x) { all.count_of(x) } else { 0 }
}

proof fn sum_of_map(positions: [Int], facets: [Facet], amount: fn(Facet) -> Int) {
  require every at in positions { 0 <= at < facets.size }
  claim positions.map(at => facets[at]).sum(amount) == positions.sum(at => amount(facets[at]))
}
