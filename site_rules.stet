// What the claims mean by a site's quantities. They're sums over every pair of a design facet and
// an existing facet, with no search and no running totals. None of this is built.

part of site

// The caller's two meshes, with some of the design's zones raised by a number of hundredths.
pub spec data Site {
  existing_vertices: [Vertex],
  existing_triangles: [Triangle],
  design_vertices: [Vertex],
  design_triangles: [DesignTriangle],
  moving_zones: [Int] = [],
  raise: Int = 0,
}
  where existing_triangles.size <= 1 << 56
    and design_triangles.size <= 1 << 56
    and raise.abs() <= 10_000

pub spec fn Site.raised(self, moving_zones: [Int], raise: Int) -> Site {
  require raise.abs() <= 10_000

  Site { ..self, moving_zones, raise }
}

spec fn Site.layers(self, triangle: DesignTriangle) -> Layers {
  Layers { ..layers_of(triangle), raise: if @moving_zones.has(triangle.zone) { @raise } else { 0 } }
}

spec fn Site.design_corners(self) -> [Triangle] { @design_triangles.map(t => t.corners()) }
spec fn Site.existing(self) -> [Facet] { facets_of(@existing_vertices, @existing_triangles) }
spec fn Site.design(self) -> [Facet] { facets_of(@design_vertices, @design_corners()) }

spec fn Site.is_too_large(self) -> Bool {
  @design().sum(facet => facet.area()) > 10_000_000_000_000 * Column.measured_area.unit(:meters)
}

// Says that there's nothing to refuse.
pub spec fn Site.is_good(self, settings: Settings) -> Bool {
  settings.are_fair() and @has_good_meshes(in_steps(settings.seam_width))
}

spec fn Site.has_good_meshes(self, seam_width: Int) -> Bool {
  is_sound(@existing_vertices, @existing_triangles)
    and is_sound(@design_vertices, @design_corners())
    and is_one_layer(@existing(), seam_width)
    and is_one_layer(@design(), seam_width)
    and @design_triangles.all(triangle => has_fair_depths(triangle))
    and not @is_too_large()
}

// Says that the fault is really there, at the place that the problem names.
pub spec fn Site.has_fault(self, problem: Problem) -> Bool {
  is_fault_of(problem, :existing, @existing_vertices, @existing_triangles)
    or is_fault_of(problem, :design, @design_vertices, @design_corners())
    or is_depth_fault(problem, @design_triangles)
    or (problem is :design_too_large and @is_too_large())
}

// Says that neither mesh is refused for an overlap that the caller counts as a seam.
pub spec fn Site.heeds_seams(self, problem: Problem, settings: Settings) -> Bool {
  @heeds_width(problem, in_steps(settings.seam_width))
}

spec fn Site.heeds_width(self, problem: Problem, width: Int) -> Bool {
  heeds_seams(problem, :existing, @existing_vertices, @existing_triangles, width)
    and heeds_seams(problem, :design, @design_vertices, @design_corners(), width)
}

// Says that a takeoff has the site's exact amounts, and the caller's fill factor.
pub spec fn Takeoff.is_true_of(self, site: Site, settings: Settings) -> Bool {
  @has_amounts_of(site) and @fill_factor.trillionths == in_trillionths(settings.fill_factor)
}

spec fn Takeoff.has_amounts_of(self, site: Site) -> Bool {
  lists_zones(@tallies.map(tally => tally.zone), site.design_triangles)
    and @existing_only_area == site.existing_only_area()
    and every tally in @tallies {
      every column: Column { tally.measured(column) == site.measured(tally.zone, column) }
    }
}

// Says that these are the zones that the triangles name, once each and in order.
pub spec fn lists_zones(zones: [Int], triangles: [DesignTriangle]) -> Bool {
  (every triangle in triangles { zones.has(triangle.zone) })
    and (every zone in zones { triangles.any(triangle => triangle.zone == zone) })
    and every i in 1..zones.size { zones[i - 1] < zones[i] }
}

// What a zone's ground measures for a column, as a Tally counts it.
pub spec fn Site.measured(self, zone: Int, column: Column) -> Int {
  @design().sum(facet => @in_zone(facet, zone, column))
}

// A zone's exact amount in a column.
pub spec fn Site.amount(self, zone: Int, column: Column, settings: Settings) -> Int {
  column.amount(@measured(zone, column), in_trillionths(settings.fill_factor))
}

// What the whole site's ground measures for a column.
spec fn Site.total(self, column: Column) -> Int { @design().sum(facet => @in_site(facet, column)) }

// The site's cut less its fill needed, with its moving zones at this raise.
spec fn Site.surplus(self, settings: Settings, raise: Int) -> Int {
  if raise.abs() > 10_000 { return 0 }
  site = @raised(@moving_zones, raise)
  site.total(:cut) - needed(site.total(:fill), in_trillionths(settings.fill_factor))
}

// Says that the site's raise is the best of up to `reach` either way, or is 0 if its moving zones
// have no measured ground.
pub spec fn Site.is_balanced(self, settings: Settings, reach: Int) -> Bool {
  opaque

  if @moves_measured_ground() {
    is_best(@raise, reach, raise => @surplus(settings, raise))
  } else {
    @raise == 0
  }
}

// Says that if the surplus falls as the raise grows, no other raise leaves less of a surplus or a
// shortage, give or take a tie of 0.02%. One that's nearer 0 leaves more.
spec fn is_best(raise: Int, reach: Int, surplus: fn(Int) -> Int) -> Bool {
  if falls(reach, surplus) {
    every other in -reach..=reach {
      9_999 * surplus(raise).abs() <= 10_001 * surplus(other).abs()
        and if other.abs() < raise.abs() { surplus(raise).abs() < surplus(other).abs() }
    }
  }
}

spec fn falls(reach: Int, surplus: fn(Int) -> Int) -> Bool {
  every lower in -reach..=reach {
    every higher in lower + 1..=reach { surplus(lower) > surplus(higher) }
  }
}

spec fn Site.moves_measured_ground(self) -> Bool {
  any facet in @design() {
    @design_triangles.get(facet.index) is some(triangle)
      and @moving_zones.has(triangle.zone)
      and any other in @existing() { shares_ground(facet, other) }
  }
}

spec fn shares_ground(design: Facet, existing: Facet) -> Bool {
  not are_apart(design, existing) and checked_real_piece(design, existing) == true
}

// A proof takes this to be none for a call that panics.
fn checked_real_piece(design: Facet, existing: Facet) -> Bool? { has_real_piece(design, existing) }

spec fn Site.in_site(self, facet: Facet, column: Column) -> Int {
  triangle = @design_triangles.get(facet.index) else return 0
  facet_amount(facet, @layers(triangle), @existing(), column)
}

spec fn Site.in_zone(self, facet: Facet, zone: Int, column: Column) -> Int {
  triangle = @design_triangles.get(facet.index) else return 0
  if triangle.zone != zone { return 0 }
  facet_amount(facet, @layers(triangle), @existing(), column)
}

spec fn facet_amount(facet: Facet, layers: Layers, existing: [Facet], column: Column) -> Int {
  bare = bare_area(facet, existing.sum(other => new_area(facet, other, covers_of(other, existing))))
  match column {
    :cut | :fill | :fill_needed | :topsoil | :paving | :respread =>
      existing.sum(other => shared_amount(facet, layers, other, column))
    :measured_area => facet.area() - bare
    :unmeasured_area => bare
  }
}

// Twice the area of a zone's design triangles.
pub spec fn Site.zone_area(self, zone: Int) -> Int {
  @design().sum(facet => if @is_in(facet, zone) { facet.area() } else { 0 })
}

// Says that the existing mesh covers none of a zone.
pub spec fn Site.is_unsurveyed(self, zone: Int) -> Bool {
  every facet in @design() {
    if @is_in(facet, zone) {
      every other in @existing() { are_apart(facet, other) }
    }
  }
}

spec fn Site.is_in(self, facet: Facet, zone: Int) -> Bool {
  @design_triangles.get(facet.index) is some(triangle) and triangle.zone == zone
}

// A zone's measured and unmeasured areas make up its whole area.
pub proof fn areas_make_zone(site: Site, zone: Int) {
  about site.zone_area(zone)
  claim site.measured(zone, :measured_area) + site.measured(zone, :unmeasured_area)
    == site.zone_area(zone)
}

// A zone that the existing mesh doesn't cover is all unmeasured, and has no volume.
pub proof fn unsurveyed_has_nothing(site: Site, zone: Int, column: Column) {
  about site.is_unsurveyed(zone), site.measured(zone, column)

  require site.is_unsurveyed(zone)

  claim site.measured(zone, column)
    == if column is :unmeasured_area { site.zone_area(zone) } else { 0 }

  prove every facet in site.design() {
    site.in_zone(facet, zone, column)
      == if column is :unmeasured_area and site.is_in(facet, zone) { facet.area() } else { 0 }
  }
}

pub spec fn Site.existing_only_area(self) -> Int { @existing().sum(facet => @left_bare(facet)) }

spec fn Site.left_bare(self, existing: Facet) -> Int {
  design = @design()
  bare_area(existing, design.sum(facet => new_area(facet, existing, covers_of(facet, design))))
}

// The area that two facets share, less any that's counted for the facets on top of one of them.
spec fn new_area(design: Facet, existing: Facet, covers: [Facet]) -> Int {
  if are_apart(design, existing) { return 0 }
  piece = shared_piece(design, existing) else return 0
  exposed_area(piece, covers)
}

spec fn shared_amount(design: Facet, layers: Layers, existing: Facet, column: Column) -> Int {
  if are_apart(design, existing) { return 0 }
  piece = shared_piece(design, existing) else return 0
  piece_amount(piece, layers, column)
}

spec fn piece_amount(piece: Polygon, layers: Layers, column: Column) -> Int {
  (first, second) = parts_of(piece, layers) else return 0
  share_of(first, layers, column)
    + if second is some(part) { share_of(part, layers, column) } else { 0 }
}

// A proof takes this to be none for a call that panics, and so it can go in a sum.
fn parts_of(piece: Polygon, layers: Layers) -> (Part, Part?)? {
  split(piece, layers.topsoil - layers.paving - layers.respread + layers.raise * 10_000)
}
